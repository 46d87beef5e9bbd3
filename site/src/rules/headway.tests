import ./estuary { Height, Stone }
import ./family { Walker }
import ./grid { cell_at }
import ./helpers { with_middle_row, with_slabs }
import ./routes

test "the next steps lie ahead of the farthest foothold that can be got to" {
  steps = next_steps(with_middle_row("9 +2 9 9 9 +2 9 9 9 9 9"), 2)
  expect steps.map(cell => (cell.column, cell.row))
    == [(3, 1), (3, 2), (4, 2), (3, 3), (4, 3), (3, 4), (4, 4)]
}

test "someone whose route will outlast a throw needs no more steps" {
  expect next_steps(with_middle_row("9 9 9 +2 9 9 9 +2 9 9 9"), 4).is_empty()
}

test "there are rings just when the planner finds no route, and each is on water" (
  cells: [Cell; 8],
  walker: Walker,
) {
  estuary = with_slabs(cells)
  rings = next_steps(estuary, walker.stride)
  expect rings.is_empty() == (routes.quickest(estuary, walker.stride, []) is not none)
  expect rings.all(cell => not estuary.is_dry(cell))
}

// Where a walker could get to, once a boulder has been thrown into this space.
fn reach_after_throw(estuary: Estuary, cell: Cell, stride: Int) -> List<Cell> {
  var after = copy estuary
  after.receive(Stone { cell, rock: :boulder })
  dry = after.footholds()
  var reached = dry.filter(foothold => foothold.column == 0), at = 0
  while at < reached.size {
    from = reached[at]
    reached.extend(dry.filter(next => distance(from, next) <= stride and not reached.has(next)))
    at += 1
  }

  reached
}

type Shoal = Int where 1 <= it <= 3

test "the rings are just where a thrown stone gets a walker farther than a wasted one" (
  shoals: [(Cell, Shoal); 8],
  walker: Walker,
) {
  var bed = List.filled(91, Height(-3))
  for (cell, height) in shoals { bed[cell.index()] = height }
  estuary = Estuary.at_low_water(bed, [])

  // A stone on the sandbank raises the tide, and helps nobody.
  in_vain = reach_after_throw(estuary, cell_at(0, 0), walker.stride)
  expect next_steps(estuary, walker.stride) == all_cells().filter(
    cell => reach_after_throw(estuary, cell, walker.stride)
      .any(end => in_vain.all(other => other.column < end.column))
  )
}
