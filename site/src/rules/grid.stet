// The estuary is a honeycomb of spaces. Its first column is the edge of the sandbank and its last
// is the shore, and each odd column sits half a row lower than the even ones beside it.

pub const columns = 13
pub const rows = 7
pub const cell_count = columns * rows

pub type Column = Int where 0 <= it < columns
pub type Row = Int where 0 <= it < rows
pub data Cell { column: Column, row: Row }

pub fn cell_at(column: Column, row: Row) -> Cell { Cell { column, row } }

pub fn all_cells() -> List<Cell> {
  claim every cell: Cell { result.has(cell) }
  claim every at, cell in result { cell.index() == at }

  cells = List.filled_by(cell_count, index => cell_at(index % columns, index / columns))
  prove every cell: Cell { cells[cell.index()] == cell }
  cells
}

// A cell's place in a list that's in reading order.
pub fn Cell.index(self) -> Int { @row * columns + @column }

pub fn Cell.is_sandbank(self) -> Bool { @column == 0 }
pub fn Cell.is_shore(self) -> Bool { @column == columns - 1 }
pub fn Cell.is_bank(self) -> Bool { @is_sandbank() or @is_shore() }

// How far down the estuary the cell's middle is.
pub fn Cell.half_rows(self) -> Int { 2 * @row + @column % 2 }

// The fewest moves between neighboring spaces that lead from one cell to the other.
pub fn distance(from: Cell, to: Cell) -> Int {
  across = (to.column - from.column).abs()
  down = (to.half_rows() - from.half_rows()).abs()

  // Each move across also covers half a row for nothing.
  across + max(0, down - across) / 2
}

pub proof fn distance_is_fair(a: Cell, b: Cell, c: Cell) {
  claim (distance(a, b) == 0) == (a == b)
  claim distance(a, b) == distance(b, a)
  claim distance(a, c) <= distance(a, b) + distance(b, c)
}

// The cell that's `spaces` away on the straight line from `from` through `toward`. It's none if the
// line has left the estuary by then.
pub fn along(from: Cell, toward: Cell, spaces: Column) -> Cell? {
  claim (result is none) == every cell: Cell { not is_on_line(cell, from, toward, spaces) }
  claim if result is some(cell) { is_on_line(cell, from, toward, spaces) }

  // A line that runs between two cells takes the first in reading order.
  claim every other: Cell {
    if is_on_line(other, from, toward, spaces) {
      result is some(cell) and cell.index() <= other.index()
    }
  }

  all_cells().first_where(cell => is_on_line(cell, from, toward, spaces))
}

// Whether the line's point that's `spaces` from its start lies in the cell's hexagon, or on its
// rim.
pub fn is_on_line(cell: Cell, from: Cell, toward: Cell, spaces: Column) -> Bool {
  // Everything is multiplied by the line's length, so that it stays in whole numbers.
  length = distance(from, toward)
  across = ((cell.column - from.column) * length - (toward.column - from.column) * spaces).abs()
  down = (
    (cell.half_rows() - from.half_rows()) * length
      - (toward.half_rows() - from.half_rows()) * spaces
  ).abs()

  // A hexagon's top and bottom are half a row from its middle, and its corners 2/3 of a column.
  length > 0
    and distance(from, cell) == spaces
    and down <= length
    and 3 * across + down <= 2 * length
}
