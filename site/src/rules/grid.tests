import ./helpers { nearest_to_line }

test "a space has six neighbors, which depend on whether its column is odd" {
  around_even = all_cells().filter(cell => distance(cell_at(4, 3), cell) == 1)
  expect around_even.map(cell => (cell.column, cell.row))
    == [(3, 2), (4, 2), (5, 2), (3, 3), (5, 3), (4, 4)]

  around_odd = all_cells().filter(cell => distance(cell_at(5, 3), cell) == 1)
  expect around_odd.map(cell => (cell.column, cell.row))
    == [(5, 2), (4, 3), (6, 3), (4, 4), (5, 4), (6, 4)]
}

test "a distance is one more than that of the best neighbor" (from: Cell, to: Cell) {
  if from == to { return }
  neighbors = all_cells().filter(cell => distance(from, cell) == 1)
  expect neighbors.map(cell => distance(cell, to)).min() == distance(from, to) - 1
}

test "a line goes through the cell that it's aimed at" (from: Cell, to: Cell) {
  if from == to { return }
  expect along(from, to, distance(from, to)) == to
}

test "a line carries on past its aim, until it leaves the estuary" {
  expect along(cell_at(0, 3), cell_at(4, 3), 8) == cell_at(8, 3)
  expect along(cell_at(0, 3), cell_at(2, 2), 6) == cell_at(6, 0)
  expect along(cell_at(0, 3), cell_at(2, 2), 8) is none
}

test "a line that runs between two spaces takes the upper row, or else the sandbank's side" {
  expect along(cell_at(0, 3), cell_at(2, 3), 1) == cell_at(1, 2)
  expect along(cell_at(0, 3), cell_at(1, 4), 3) == cell_at(1, 5)
  expect along(cell_at(12, 3), cell_at(11, 4), 3) == cell_at(10, 5)
}

test "a line has left the estuary once it's nearer a space outside, but not while it's a tie" {
  expect along(cell_at(0, 3), cell_at(7, 5), 9) == cell_at(9, 6)
  expect along(cell_at(0, 3), cell_at(7, 5), 10) is none
  expect along(cell_at(0, 0), cell_at(2, 0), 1) == cell_at(1, 0)
}

test "every line from a bank goes by the nearest spaces" {
  from = cell_at(each(0, 12), 3)
  for toward in all_cells() {
    if toward == from { continue }
    for spaces in 0..columns {
      expect along(from, toward, spaces) == nearest_to_line(from, toward, spaces)
    }
  }
}
