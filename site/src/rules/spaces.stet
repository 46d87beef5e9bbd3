// A set of spaces, as one bit for each, so that a search can step from all of them at once.
import ./grid { Cell, all_cells, cell_at, columns, rows }

// Each column has a spare bit, so that a step off its end doesn't lead into the next one.
const column_bits = rows + 1

pub type Spaces { bits: i128 }

pub const nowhere = Spaces { bits: 0 }
pub const sandbank = Spaces.of(all_cells().filter(cell => cell.is_sandbank()))
pub const shore = Spaces.of(all_cells().filter(cell => cell.is_shore()))
const everywhere = Spaces.of(all_cells())
const odd_columns = Spaces.of(all_cells().filter(cell => cell.column % 2 == 1))

pub fn Spaces.just(cell: Cell) -> Spaces {
  Spaces { bits: i128(1) << (cell.column * column_bits + cell.row) }
}

pub fn Spaces.of(cells: [Cell]) -> Spaces {
  var all = nowhere
  for cell in cells { all = all.plus(Spaces.just(cell)) }
  all
}

pub fn Spaces.plus(self, other: Spaces) -> Spaces { Spaces { bits: @bits | other.bits } }
pub fn Spaces.minus(self, other: Spaces) -> Spaces { Spaces { bits: @bits & ~other.bits } }
pub fn Spaces.among(self, other: Spaces) -> Spaces { Spaces { bits: @bits & other.bits } }
pub fn Spaces.is_empty(self) -> Bool { @bits == 0 }
pub fn Spaces.meets(self, other: Spaces) -> Bool { (@bits & other.bits) != 0 }

// They come a column at a time, from the sandbank.
pub fn Spaces.cells(self) -> List<Cell> {
  var cells = List<Cell>()
  for column in 0..columns {
    var rest = u8.wrap(@bits >> (column * column_bits))
    while rest != 0 {
      cells.push(cell_at(column, rest.trailing_zeros()))
      rest &= rest - 1
    }
  }

  cells
}

// The spaces that are no more than a stride from one of these.
fn Spaces.widened(self, stride: Int) -> Spaces {
  var bits = @bits
  for _ in 0..stride {
    // An odd column sits lower, so it touches the next row down on each side, and not the next up.
    beside = bits | ((bits & odd_columns.bits) << 1) | ((bits & ~odd_columns.bits) >> 1)
    across = beside & everywhere.bits
    bits |= (bits << 1) | (bits >> 1) | (across << column_bits) | (across >> column_bits)
    bits &= everywhere.bits
  }

  Spaces { bits }
}

// Everywhere that a walker could put a foot, wet or dry, after setting out from one of these spaces
// and going by way of any of the `footholds`.
pub fn Spaces.steps(self, footholds: Spaces, stride: Int) -> Spaces {
  var reached = self
  loop {
    steps = reached.widened(stride)
    more = reached.plus(steps.among(footholds))
    if more == reached { return steps }
    reached = more
  }
}

// Whether these footholds lead from bank to bank.
pub fn Spaces.lead_across(self, stride: Int) -> Bool { sandbank.steps(self, stride).meets(shore) }
