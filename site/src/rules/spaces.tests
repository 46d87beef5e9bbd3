import ./family { Walker }
import ./grid { distance }
import ./helpers { with_slabs }
import ./routes

test "a stride from any space covers just the spaces that are that near" {
  for from in all_cells() {
    for stride in 0..=5 {
      expect Spaces.just(from).widened(stride)
        == Spaces.of(all_cells().filter(cell => distance(from, cell) <= stride))
    }
  }
}

test "a set gives back the spaces that were put in it" (cells: List<Cell>) {
  expect Spaces.of(cells).cells().sorted_by(cell => cell.index())
    == all_cells().filter(cell => cells.has(cell))
}

test "footholds lead across just when the planner finds a route" (
  cells: [Cell; 14],
  walker: Walker,
) {
  estuary = with_slabs(cells)
  expect Spaces.of(cells).lead_across(walker.stride)
    == (routes.quickest(estuary, walker.stride, []) is not none)
}
