import ./helpers { with_middle_row }

test "the next steps lie ahead of the farthest foothold that can be got to" {
  steps = next_steps(with_middle_row("9 +1 9 9 9 +1 9 9 9 9 9"), 2)
  expect steps.map(cell => (cell.column, cell.row))
    == [(3, 1), (3, 2), (4, 2), (3, 3), (4, 3), (3, 4), (4, 4)]
}

test "someone who can cross needs no more steps" {
  expect next_steps(with_middle_row("9 9 9 +1 9 9 9 +1 9 9 9"), 4).is_empty()
}
