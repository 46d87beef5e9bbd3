import ./grid { all_cells, cell_at }
import ./helpers { with_middle_row, with_slabs }

fn columns_of(crossing: Crossing, walker: Walker) -> List<Int> {
  (crossing.route_of(walker) else []).map(cell => Int(cell.column))
}

test "only those whose legs are long enough set out" {
  crossing = plan(with_middle_row("9 9 9 +1 9 9 9 +1 9 9 9"), Walker.all)
  expect crossing.walkers == [:mom, :uncle]
  expect crossing.beats() == 4
}

test "the shorter legs go first, whatever order the family waits in" {
  crossing = plan(with_middle_row("9 9 9 +1 9 9 9 +1 9 9 9"), [:uncle, :mom])
  expect columns_of(crossing, :mom) == [0, 4, 8, 12]
  expect columns_of(crossing, :uncle) == [0, 0, 4, 8, 12]
}

test "longer legs go round a stone that Pip has chosen, and may overtake" {
  crossing = plan(with_middle_row("9 +1 9 +1 9 +1 9 +1 9 +1 9"), [:pip, :mom])
  expect columns_of(crossing, :pip) == [0, 2, 4, 6, 8, 10, 12]
  expect columns_of(crossing, :mom) == [0, 4, 8, 12]
}

// A plain flood fill, which knows nothing of beats.
fn can_cross_alone(estuary: Estuary, stride: Int) -> Bool {
  var reached = all_cells().filter(cell => cell.column == 0)
  dry = all_cells().filter(cell => cell.column == 12 or estuary.top(cell) > estuary.tide)
  loop {
    fresh = dry.filter(
      cell => not reached.has(cell) and reached.any(from => distance(from, cell) <= stride)
    )
    if fresh.is_empty() { return reached.any(cell => cell.column == 12) }
    reached.extend(fresh)
  }
}

test "the search ends, and takes everyone who could cross alone" (cells: [Cell; 14]) {
  estuary = with_slabs(cells)
  expect plan(estuary, Walker.all).walkers
    == Walker.all.filter(walker => can_cross_alone(estuary, walker.stride))
}
