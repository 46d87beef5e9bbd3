// Advice for a walker who has no route yet.
import ./estuary { Estuary }
import ./grid { Cell, all_cells, distance }
import ./throwing { Hand, Throw }

// Whether a walker can get from the sandbank to a space by these footholds, in so many steps.
spec fn gets_to(cell: Cell, steps: Int, footholds: [Cell], stride: Int) -> Bool {
  if steps <= 0 { return footholds.has(cell) and cell.is_sandbank() }
  footholds.has(cell) and any from: Cell {
    distance(from, cell) <= stride and gets_to(from, steps - 1, footholds, stride)
  }
}

// A number with no limit.
spec data Steps { count: Int }

spec fn can_get_to(cell: Cell, footholds: [Cell], stride: Int) -> Bool {
  any steps: Steps { gets_to(cell, steps.count, footholds, stride) }
}

// Throwing raises the tide, so nothing that's only one mark up can be counted on.
fn lasting_footholds(estuary: Estuary) -> List<Cell> {
  claim every cell: Cell {
    result.has(cell) == (cell.is_bank() or estuary.top(cell) > estuary.tide + 1)
  }

  all_cells().filter(cell => cell.is_bank() or estuary.clearance(cell) > 1)
}

// The spaces where a new foothold would take a walker farther across than they could get without
// it, whether they stop on it or go on.
pub fn next_steps(estuary: Estuary, stride: Int) -> List<Cell> {
  claim every cell: Cell {
    result.has(cell) == any end: Cell {
      can_get_to(end, lasting_footholds(estuary) + [cell], stride) and every other: Cell {
        if can_get_to(other, lasting_footholds(estuary), stride) { other.column < end.column }
      }
    }
  }

  lasting = lasting_footholds(estuary)
  without = farthest(lasting, stride)
  all_cells().filter(cell => farthest((copy lasting) + [cell], stride) > without)
}

// The spaces where some throw of this rock would rest, and stand dry once the tide has risen for
// it.
pub fn dry_rests(estuary: Estuary, hand: Hand) -> List<Cell> {
  claim every cell: Cell {
    result.has(cell)
      == (estuary.top(cell) + hand.rock.height > estuary.tide + 1 and any aim: Cell {
        throwing.fly(estuary, Throw { from: hand.bank, rock: hand.rock, aim })?.rests == cell
      })
  }

  all_cells()
    .filter_map(
      aim => throwing.fly(estuary, Throw { from: hand.bank, rock: hand.rock, aim })?.rests
    )
    .filter(cell => estuary.clearance(cell) + hand.rock.height > 1)
}

fn farthest(footholds: [Cell], stride: Int) -> Int {
  claim any cell: Cell {
    can_get_to(cell, footholds, stride) and cell.column == result
  }

  claim every cell: Cell {
    if can_get_to(cell, footholds, stride) { cell.column <= result }
  }

  within_reach(footholds, stride).map(cell => cell.column).max()
    else panic("the sandbank is always in reach")
}

fn within_reach(footholds: [Cell], stride: Int) -> List<Cell> {
  claim every cell: Cell { result.has(cell) == can_get_to(cell, footholds, stride) }

  var reached = footholds.filter(cell => cell.is_sandbank())
  prove every cell in reached { gets_to(cell, 0, footholds, stride) }
  loop {
    invariant every cell in reached { can_get_to(cell, footholds, stride) }

    more = footholds.filter(cell => not reached.has(cell) and is_a_step_from(reached, cell, stride))
    if more.is_empty() {
      prove every cell: Cell {
        every steps: Steps {
          if gets_to(cell, steps.count, footholds, stride) { reached.has(cell) }
        }
      } by {
        stays_within(reached, cell, steps.count, footholds, stride)
      }

      return reached
    }

    prove every cell in more {
      every from in reached {
        every steps: Steps {
          if distance(from, cell) <= stride and gets_to(from, steps.count, footholds, stride) {
            can_get_to(cell, footholds, stride)
          }
        }
      }
    } by {
      steps_on(from, cell, steps, footholds, stride)
    }

    reached.extend(more)
  }
}

proof fn steps_on(from: Cell, to: Cell, steps: Steps, footholds: [Cell], stride: Int) {
  require gets_to(from, steps.count, footholds, stride)
  require footholds.has(to) and distance(from, to) <= stride
  claim can_get_to(to, footholds, stride)

  spec next = Steps { count: max(0, steps.count) + 1 }
  prove gets_to(from, next.count - 1, footholds, stride)
  prove gets_to(to, next.count, footholds, stride)
}

// If no step leads out of the spaces that have been reached, no walk does.
proof fn stays_within(reached: [Cell], cell: Cell, steps: Int, footholds: [Cell], stride: Int) {
  require every next in footholds {
    if next.is_sandbank() or is_a_step_from(reached, next, stride) { reached.has(next) }
  }

  claim if gets_to(cell, steps, footholds, stride) { reached.has(cell) }

  if steps > 0 {
    prove every from: Cell {
      if gets_to(from, steps - 1, footholds, stride) { reached.has(from) }
    } by {
      stays_within(reached, from, steps - 1, footholds, stride)
    }
  }
}

fn is_a_step_from(cells: [Cell], target: Cell, stride: Int) -> Bool {
  cells.any(cell => distance(cell, target) <= stride)
}
