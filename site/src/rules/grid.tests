test "a space has six neighbors, which depend on whether its column is odd" {
  around_even = all_cells().filter(cell => distance(cell_at(4, 3), cell) == 1)
  expect around_even.map(cell => (cell.column, cell.row))
    == [(3, 2), (4, 2), (5, 2), (3, 3), (5, 3), (4, 4)]

  around_odd = all_cells().filter(cell => distance(cell_at(5, 3), cell) == 1)
  expect around_odd.map(cell => (cell.column, cell.row))
    == [(5, 2), (4, 3), (6, 3), (4, 4), (5, 4), (6, 4)]
}

test "a distance is one more than that of the best neighbor" (from: Cell, to: Cell) {
  if from == to { return }
  neighbors = all_cells().filter(cell => distance(from, cell) == 1)
  expect neighbors.map(cell => distance(cell, to)).min() == distance(from, to) - 1
}

test "a line goes through the cell that it's aimed at" (from: Cell, to: Cell) {
  if from == to { return }
  expect along(from, to, distance(from, to)) == to
}

test "a line carries on past its aim, until it leaves the estuary" {
  expect along(cell_at(0, 3), cell_at(4, 3), 8) == cell_at(8, 3)
  expect along(cell_at(0, 3), cell_at(2, 2), 6) == cell_at(6, 0)
  expect along(cell_at(0, 3), cell_at(2, 2), 8) is none
}
