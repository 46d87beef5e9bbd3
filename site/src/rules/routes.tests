import ./grid { cell_at }
import ./helpers { with_middle_row }

fn columns_of(route: Route?) -> List<Int> { (route else []).map(cell => Int(cell.column)) }

const every_other = "9 +1 9 +1 9 +1 9 +1 9 +1 9"

test "longer legs leave out footholds" {
  estuary = with_middle_row(every_other)
  expect columns_of(quickest(estuary, 2, [])) == [0, 2, 4, 6, 8, 10, 12]
  expect columns_of(quickest(estuary, 4, [])) == [0, 4, 8, 12]
}

test "there's no route over a gap that's one space too wide, or a stone that's awash" {
  wide = with_middle_row("9 +1 9 +1 9 9 +1 +1 9 +1 9")
  expect quickest(wide, 2, []) is none
  expect quickest(wide, 3, []) is not none
  expect quickest(with_middle_row("9 +1 9 +1 9 9C 9 +1 9 +1 9"), 3, []) is none
}

test "a walker waits on the bank for a foothold that's taken" {
  estuary = with_middle_row("9 9 9 +1 9 9 9 +1 9 9 9")
  first = [0, 4, 8, 12].map(column => cell_at(column, 3))
  expect columns_of(quickest(estuary, 4, [first])) == [0, 0, 4, 8, 12]
}
