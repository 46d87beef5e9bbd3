import ./estuary { Stone }
import ./family { Walker }
import ./helpers { with_middle_row }
import ./routes

test "the next steps lie ahead of the farthest foothold that can be got to" {
  steps = next_steps(with_middle_row("9 +1 9 9 9 +1 9 9 9 9 9"), 2)
  expect steps.map(cell => (cell.column, cell.row))
    == [(3, 1), (3, 2), (4, 2), (3, 3), (4, 3), (3, 4), (4, 4)]
}

test "someone who can cross needs no more steps" {
  expect next_steps(with_middle_row("9 9 9 +1 9 9 9 +1 9 9 9"), 4).is_empty()
}

test "there are rings just when the planner finds no route, and each is on water" (
  cells: [Cell; 8],
  walker: Walker,
) {
  estuary =
    Estuary.at_low_water(List.filled(91, -3), cells.map(cell => Stone { cell, rock: :slab }))
  rings = next_steps(estuary, walker.stride)
  expect rings.is_empty() == (routes.quickest(estuary, walker.stride, []) is not none)
  expect rings.all(cell => not estuary.is_dry(cell))
}
