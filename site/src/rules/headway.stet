// Advice for a walker who has no route yet.
import ./estuary { Estuary }
import ./grid { Cell, all_cells, distance }
import ./throwing { Hand, Throw }

// Whether a walker can get from the sandbank to a space by these footholds, in so many steps.
spec fn gets_to(cell: Cell, steps: Int, footholds: [Cell], stride: Int) -> Bool {
  if steps <= 0 { return footholds.has(cell) and cell.is_sandbank() }
  footholds.has(cell) and any from: Cell {
    distance(from, cell) <= stride and gets_to(from, steps - 1, footholds, stride)
  }
}

// A number with no limit.
spec data Steps { count: Int }

spec fn can_get_to(cell: Cell, footholds: [Cell], stride: Int) -> Bool {
  any steps: Steps { gets_to(cell, steps.count, footholds, stride) }
}

// Throwing raises the tide, so nothing that's only one mark up can be counted on.
fn lasting_footholds(estuary: Estuary) -> List<Cell> {
  claim every cell: Cell {
    result.has(cell) == (cell.is_bank() or estuary.top(cell) > estuary.tide + 1)
  }

  all_cells().filter(cell => cell.is_bank() or estuary.clearance(cell) > 1)
}

// The spaces where a new foothold would take a walker farther across than they could get without
// it, whether they stop on it or go on.
pub fn next_steps(estuary: Estuary, stride: Int) -> List<Cell> {
  claim every cell: Cell {
    result.has(cell) == any end: Cell {
      can_get_to(end, lasting_footholds(estuary) + [cell], stride) and every other: Cell {
        if can_get_to(other, lasting_footholds(estuary), stride) { other.column < end.column }
      }
    }
  }

  lasting = lasting_footholds(estuary)
  reached = within_reach(lasting, stride)
  farthest = reached.map(cell => cell.column).max() else panic("the sandbank is always in reach")
  all_cells().filter(cell => cell.column > farthest and is_a_step_from(reached, cell, stride))
}

// The spaces where some throw of this rock would rest, and stand dry once the tide has risen for
// it.
pub fn dry_rests(estuary: Estuary, hand: Hand) -> List<Cell> {
  claim every cell: Cell {
    result.has(cell)
      == (estuary.top(cell) + hand.rock.height > estuary.tide + 1 and any aim: Cell {
        throwing.fly(estuary, Throw { from: hand.bank, rock: hand.rock, aim })?.rests == cell
      })
  }

  all_cells()
    .filter_map(
      aim => throwing.fly(estuary, Throw { from: hand.bank, rock: hand.rock, aim })?.rests
    )
    .filter(cell => estuary.clearance(cell) + hand.rock.height > 1)
}

fn within_reach(footholds: [Cell], stride: Int) -> List<Cell> {
  var reached = footholds.filter(cell => cell.is_sandbank())
  loop {
    more = footholds.filter(cell => is_a_step_from(reached, cell, stride))
    if more.size == reached.size { return reached }
    reached = more
  }
}

fn is_a_step_from(cells: [Cell], target: Cell, stride: Int) -> Bool {
  cells.any(cell => distance(cell, target) <= stride)
}
