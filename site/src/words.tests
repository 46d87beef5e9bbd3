test score {
  3, 4, 3 => "Everyone crossed after 3 throws, which is 1 under par."
  1, 1, 1 => "Everyone crossed after 1 throw, which is right on par."
  6, 4, 5 => "Everyone crossed after 6 throws, which is 2 over par. Your best is 5."
}

expect during_crossing([:uncle]) == "Uncle sets out alone."

expect during_crossing([:pip, :gran, :mom])
  == "Pip has first choice of route, and then Gran and Mom."

expect against_water(0) == "awash, which is no foothold"
expect against_water(-1) == "1 mark under the water"
