// Where a thrown rock comes down, and where it stops. Nothing here is left to chance.
import ./estuary { Estuary }
import ./grid { Cell, along, cell_at, columns, distance, rows }
import ./rocks { Rock }

pub type Bank = sandbank | shore

// Whoever throws from a bank stands in the middle of its edge.
pub fn Bank.mark(self) -> Cell {
  cell_at(if self == :sandbank { 0 } else { columns - 1 }, rows / 2)
}

pub data Throw { from: Bank, rock: Rock, aim: Cell }
pub data Flight { lands: Cell, rests: Cell }

// It's none for a throw at a bank, since a rock has to go in the estuary.
pub fn fly(estuary: Estuary, throw: Throw) -> Flight? {
  spec start = throw.from.mark()
  claim if result is some(flight) {
    distance(start, flight.lands) == min(distance(start, throw.aim), throw.rock.reach)
      and not flight.rests.is_bank()
  }

  // A rock that can reach its aim comes down right on it.
  claim if not throw.aim.is_bank() and distance(start, throw.aim) <= throw.rock.reach {
    result is some(flight) and flight.lands == throw.aim
  }

  // Only flat rocks skid, and only on the bottom.
  claim if result is some(flight) and (throw.rock.skid == 0 or estuary.has_stone(flight.lands)) {
    flight.rests == flight.lands
  }

  if throw.aim.is_bank() { return none }
  mark = throw.from.mark()
  is_in_reach = distance(mark, throw.aim) <= throw.rock.reach
  lands = if is_in_reach { throw.aim } else { try along(mark, throw.aim, throw.rock.reach) }
  if lands.is_bank() { return none }
  if throw.rock.skid == 0 or estuary.has_stone(lands) { return Flight { lands, rests: lands } }
  Flight { lands, rests: skid(estuary, throw, lands) }
}

// A skid carries on in the line of the throw, and ends early at a stone or the estuary's edge.
fn skid(estuary: Estuary, throw: Throw, lands: Cell) -> Cell {
  claim result == lands or not (result.is_bank() or estuary.has_stone(result))

  mark = throw.from.mark()
  var rests = lands
  for spaces in 1..=throw.rock.skid {
    next = along(mark, throw.aim, distance(mark, lands) + spaces) else break
    if next.is_bank() or estuary.has_stone(next) { break }
    rests = next
  }

  rests
}
