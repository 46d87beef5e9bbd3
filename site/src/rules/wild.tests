test "any number gives an estuary that needs stones, and can be crossed in par" (seed: u32) {
  made = level(seed)
  expect made.solved()?.outcome() == :safe
  expect not made.start().next_crossing().walkers.has(:pip)
}

test "a number always gives the same estuary, and the next gives another" {
  expect level(7) == level(7)
  expect level(7).estuary != level(8).estuary
}

// This number's first draft had enough sand for Pip to walk straight over.
expect not level(12).start().next_crossing().walkers.has(:pip)

// Changes with the height of any space, or with any rock, and is the same on every run.
fn fingerprint(made: Level) -> Int {
  solved = made.solved() else panic("a level's solution keeps the rules")
  numbers = all_cells().map(cell => made.estuary.top(cell))
    + (made.sandbank_pile + made.shore_pile).map(rock => rock.height)
    + solved.estuary.stones[made.estuary.stones.size..].map(stone => stone.cell.index())
  var sum = 0
  for number in numbers { sum = (sum * 31 + number).floor_mod(1_000_003) }
  sum
}

// Shared addresses and saved results name an estuary only by its number. So a change that fails
// this would send friends to different estuaries, and leave each best on the wrong one.
test "a number gives the estuary that it always has" {
  expect [7, 42, 999_999, 20270108].map(seed => fingerprint(level(seed)))
    == [882079, 511215, 170751, 958134]
}
