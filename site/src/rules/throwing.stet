// Where a thrown rock comes down, and where it stops. Nothing here is left to chance.
import ./estuary { Estuary }
import ./grid { Cell, Column, along, cell_at, columns, distance, is_on_line, rows }
import ./rocks { Rock }

pub type Bank = sandbank | shore

// Whoever throws from a bank stands in the middle of its edge.
pub fn Bank.mark(self) -> Cell {
  claim result.is_sandbank() == (self == :sandbank) and result.is_shore() == (self == :shore)
  claim result.row == rows - 1 - result.row

  cell_at(if self == :sandbank { 0 } else { columns - 1 }, rows / 2)
}

// A kind of rock, from one bank's pile.
pub data Hand { bank: Bank, rock: Rock }
pub const all_hands = Bank.all.flat_map(bank => Rock.all.map(rock => Hand { bank, rock }))

pub data Throw { from: Bank, rock: Rock, aim: Cell }
pub data Flight { lands: Cell, rests: Cell }

// It's none for a throw at a bank, since a rock has to go in the estuary.
pub fn fly(estuary: Estuary, throw: Throw) -> Flight? {
  spec start = throw.from.mark()
  claim (result is none) == throw.aim.is_bank()
  claim if result is some(flight) {
    distance(start, flight.lands) == min(distance(start, throw.aim), throw.rock.reach)
      and not flight.rests.is_bank()
  }

  // A rock that can reach its aim comes down right on it.
  claim if not throw.aim.is_bank() and distance(start, throw.aim) <= throw.rock.reach {
    result is some(flight) and flight.lands == throw.aim
  }

  // Any other comes down in the line of the throw.
  claim if result is some(flight) and distance(start, throw.aim) > throw.rock.reach {
    along(start, throw.aim, throw.rock.reach) == flight.lands
  }

  // Only flat rocks skid, and only on the bottom.
  claim if result is some(flight) and (throw.rock.skid == 0 or estuary.has_stone(flight.lands)) {
    flight.rests == flight.lands
  }

  claim if result is some(flight) and not estuary.has_stone(flight.lands) {
    is_whole_skid(estuary, throw, flight)
  }

  // No rock comes back toward its thrower, or ends up farther from its splash than it can skid.
  claim if result is some(flight) {
    distance(start, flight.rests) >= distance(start, flight.lands)
      and distance(flight.lands, flight.rests) <= throw.rock.skid
  }

  if throw.aim.is_bank() { return none }
  mark = throw.from.mark()
  is_in_reach = distance(mark, throw.aim) <= throw.rock.reach
  prove if not is_in_reach { along(mark, throw.aim, throw.rock.reach) is not none } by {
    short_throws_come_down(throw.from, throw.rock, throw.aim)
  }

  lands = if is_in_reach { throw.aim } else { try along(mark, throw.aim, throw.rock.reach) }
  if throw.rock.skid == 0 or estuary.has_stone(lands) { return Flight { lands, rests: lands } }
  Flight { lands, rests: skid(estuary, throw, lands) }
}

// The rock has slid away from its thrower, along the line and over bare ground, wet or dry. It has
// gone its full length, unless the next space on the line is closed to it.
pub spec fn is_whole_skid(estuary: Estuary, throw: Throw, flight: Flight) -> Bool {
  start = throw.from.mark()
  first = distance(start, flight.lands)
  last = distance(start, flight.rests)
  first <= last <= first + throw.rock.skid
    and last < columns
    and (flight.rests == flight.lands or along(start, throw.aim, last) == flight.rests)
    and every spaces in first + 1..=last { is_open(estuary, along(start, throw.aim, spaces)) }
    and (last == first + throw.rock.skid
      or last == columns - 1
      or not is_open(estuary, along(start, throw.aim, last + 1)))
}

spec fn is_open(estuary: Estuary, space: Cell?) -> Bool {
  space is some(cell)
    and not cell.is_bank()
    and every stone in estuary.stones { stone.cell != cell }
}

// A skid carries on in the line of the throw, and ends early at a stone or the estuary's edge.
fn skid(estuary: Estuary, throw: Throw, lands: Cell) -> Cell {
  spec first = distance(throw.from.mark(), lands)
  proved require first <= throw.rock.reach
    and is_on_line(lands, throw.from.mark(), throw.aim, first)
  claim result == lands or not (result.is_bank() or estuary.has_stone(result))
  claim is_whole_skid(estuary, throw, Flight { lands, rests: result })
  claim distance(lands, result) <= throw.rock.skid

  mark = throw.from.mark()
  var rests = lands
  for slid in 0..throw.rock.skid {
    invariant is_on_line(rests, mark, throw.aim, first + slid) and distance(lands, rests) <= slid
    invariant if slid == 0 { rests == lands } else { along(mark, throw.aim, first + slid) == rests }
    invariant every spaces in first + 1..=first + slid {
      is_open(estuary, along(mark, throw.aim, spaces))
    }

    next = along(mark, throw.aim, distance(mark, lands) + slid + 1) else break
    if next.is_bank() or estuary.has_stone(next) { break }
    proof line_has_no_gaps(throw.from, throw.aim, first + slid, rests, next)
    rests = next
  }

  rests
}

// The line is still in the estuary where a rock falls short.
proof fn short_throws_come_down(bank: Bank, rock: Rock, aim: Cell) {
  require not aim.is_bank() and distance(bank.mark(), aim) > rock.reach
  claim along(bank.mark(), aim, rock.reach) is not none

  prove is_on_line(rounded(bank.mark(), aim, rock.reach), bank.mark(), aim, rock.reach)
}

// The line's point, rounded to a column and then to a row.
spec fn rounded(from: Cell, toward: Cell, spaces: Int) -> Cell {
  length = max(1, distance(from, toward))
  x = from.column * length + (toward.column - from.column) * spaces
  y = from.half_rows() * length + (toward.half_rows() - from.half_rows()) * spaces
  column = ((2 * x + length) / (2 * length)).clamp(0, columns - 1)
  cell_at(column, ((y + (1 - column % 2) * length) / (2 * length)).clamp(0, rows - 1))
}

// Each space on a throw's line touches the one before, so a skid can't hop over a stone.
proof fn line_has_no_gaps(bank: Bank, aim: Cell, spaces: Column, here: Cell, next: Cell) {
  require spaces + 1 < columns
  require is_on_line(here, bank.mark(), aim, spaces)
    and is_on_line(next, bank.mark(), aim, spaces + 1)
  claim distance(here, next) <= 1

  prove (next.column - here.column).abs() <= 1 by {
    cases aim.column
    cases aim.row
  }

  prove (next.half_rows() - here.half_rows()).abs() <= 2
}
