test "every estuary can be crossed in par, and none without a throw" {
  level = all[each(0..9)]
  solved = level.solved() else panic("a throw was refused")
  expect solved.outcome() == :safe and solved.estuary.tide == level.par()
  expect not level.start().next_crossing().walkers.has(:pip)
}

test "calling at once leaves Pip alone with the boulders" {
  var game = who_lifts_the_boulder.start()
  _ = game.call_crossing()
  expect game.obstacle(:sandbank, :boulder) == :too_heavy
}

expect all.map(level => level.par()) == [2, 4, 4, 3, 5, 5, 4, 5, 9]
