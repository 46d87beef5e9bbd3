import ./grid
import ./helpers { with_middle_row }

// The columns where a rock lands and rests, when it's thrown straight along the middle row.
fn straight(row: Str, from: Bank, rock: Rock, column: grid.Column) -> (Int, Int) {
  throw = Throw { from, rock, aim: cell_at(column, 3) }
  flight = fly(with_middle_row(row), throw) else panic("the throw was refused")
  (flight.lands.column, flight.rests.column)
}

const open_water = "3 3 3 3 3 3 3 3 3 3 3"

test "a boulder falls short of where a cobble gets" {
  expect straight(open_water, :sandbank, :cobble, 8) == (8, 8)
  expect straight(open_water, :sandbank, :boulder, 8) == (4, 4)
  expect straight(open_water, :sandbank, :cobble, 10) == (8, 8)
  expect straight(open_water, :shore, :boulder, 2) == (8, 8)
}

test "a slab skids three spaces, away from whoever threw it" {
  expect straight(open_water, :sandbank, :slab, 2) == (2, 5)
  expect straight(open_water, :sandbank, :slab, 10) == (7, 10)
  expect straight(open_water, :shore, :slab, 10) == (10, 7)
}

test "a slab stops against a stone, even a sunken one, and stays on one that it lands on" {
  expect straight("3 3 3 9S 3 3 3 3 3 3 3", :sandbank, :slab, 2) == (2, 3)
  expect straight("3 3 3 9S 3 3 3 3 3 3 3", :sandbank, :slab, 4) == (4, 4)
}

test "a slab stops at the side of the estuary" {
  flight =
    fly(with_middle_row(open_water), Throw { from: :sandbank, rock: :slab, aim: cell_at(2, 0) })
  expect flight?.rests == cell_at(2, 0)
}

test "a slab stops before its line is nearer the row outside" {
  estuary = with_middle_row(open_water)
  expect fly(estuary, Throw { from: :sandbank, rock: :slab, aim: cell_at(7, 5) })?.rests
    == cell_at(9, 6)
  expect fly(estuary, Throw { from: :shore, rock: :slab, aim: cell_at(5, 5) })?.rests
    == cell_at(3, 6)
}

test "every throw at the water comes to rest" (from: Bank, rock: Rock) {
  estuary = with_middle_row(open_water)
  for aim in grid.all_cells() {
    expect (fly(estuary, Throw { from, rock, aim }) is none) == aim.is_bank()
  }
}
