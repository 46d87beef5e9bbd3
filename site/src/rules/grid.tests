test "a space has six neighbors, which depend on whether its column is odd" {
  around_even = all_cells().filter(cell => distance(cell_at(4, 3), cell) == 1)
  expect around_even.map(cell => (cell.column, cell.row))
    == [(3, 2), (4, 2), (5, 2), (3, 3), (5, 3), (4, 4)]

  around_odd = all_cells().filter(cell => distance(cell_at(5, 3), cell) == 1)
  expect around_odd.map(cell => (cell.column, cell.row))
    == [(5, 2), (4, 3), (6, 3), (4, 4), (5, 4), (6, 4)]
}

test "a distance is one more than that of the best neighbor" (from: Cell, to: Cell) {
  if from == to { return }
  neighbors = all_cells().filter(cell => distance(from, cell) == 1)
  expect neighbors.map(cell => distance(cell, to)).min() == distance(from, to) - 1
}

test "a line goes through the cell that it's aimed at" (from: Cell, to: Cell) {
  if from == to { return }
  expect along(from, to, distance(from, to)) == to
}

test "a line carries on past its aim, until it leaves the estuary" {
  expect along(cell_at(0, 3), cell_at(4, 3), 8) == cell_at(8, 3)
  expect along(cell_at(0, 3), cell_at(2, 2), 6) == cell_at(6, 0)
  expect along(cell_at(0, 3), cell_at(2, 2), 8) is none
}

test "a line that runs between two spaces takes the upper row, or else the sandbank's side" {
  expect along(cell_at(0, 3), cell_at(2, 3), 1) == cell_at(1, 2)
  expect along(cell_at(0, 3), cell_at(1, 4), 3) == cell_at(1, 5)
  expect along(cell_at(12, 3), cell_at(11, 4), 3) == cell_at(10, 5)
}

test "a line has left the estuary once it's nearer a space outside, but not while it's a tie" {
  expect along(cell_at(0, 3), cell_at(7, 5), 9) == cell_at(9, 6)
  expect along(cell_at(0, 3), cell_at(7, 5), 10) is none
  expect along(cell_at(0, 0), cell_at(2, 0), 1) == cell_at(1, 0)
}

// Measures to every middle in a honeycomb that goes on past the edges, where a column is √3 half
// rows wide.
fn nearest_to_line(from: Cell, toward: Cell, spaces: Int) -> Cell? {
  part = F64(spaces) / F64(distance(from, toward))
  x = F64(from.column) + F64(toward.column - from.column) * part
  y = F64(from.half_rows()) + F64(toward.half_rows() - from.half_rows()) * part
  var nearest: Cell? = none, least = 1e9
  for row in -2..rows + 2 {
    for column in -2..columns + 2 {
      gap = ((F64(column) - x) * F64(3).sqrt()).hypot(F64(2 * row + column.floor_mod(2)) - y)
      is_inside = 0 <= row < rows and 0 <= column < columns
      if gap < least - 1e-6 or (gap < least + 1e-6 and nearest is none) {
        least = gap
        nearest = if is_inside { cell_at(column, row) } else { none }
      }
    }
  }

  nearest
}

test "every line from a bank goes by the nearest spaces" {
  from = cell_at(each(0, 12), 3)
  for toward in all_cells() {
    if toward == from { continue }
    for spaces in 0..columns {
      expect along(from, toward, spaces) == nearest_to_line(from, toward, spaces)
    }
  }
}
