test "any number gives an estuary that needs stones, and can be crossed in par" (seed: u32) {
  made = level(seed)
  expect made.solved()?.outcome() == :safe
  expect not made.start().next_crossing().walkers.has(:pip)
}

test "a number always gives the same estuary, and the next gives another" {
  expect level(7) == level(7)
  expect level(7).estuary != level(8).estuary
}

// This number's first draft had enough sand for Pip to walk straight over.
expect not level(12).start().next_crossing().walkers.has(:pip)
