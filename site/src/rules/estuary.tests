import ./chart
import ./grid { cell_at }
import ./helpers { with_middle_row }

test "a chart gives depths, sand and old stones" {
  estuary = with_middle_row("3 +2 0 4B 4C 4S +1S 9 9 9 9")
  expect [1, 2, 3, 4, 5, 6, 7].map(column => estuary.top(cell_at(column, 3)))
    == [-3, 2, 0, 8, 5, 2, 7]
}

test "a chart of the wrong shape, or with a strange word, isn't read" {
  expect chart.read("1 2 3") is none
  expect chart.read("1 1 1\n".repeat(7)) is none
  expect chart.read("1 1 1 1 1 x 1 1 1 1 1\n".repeat(7)) is none
}

test "rocks stand on one another, while the tide rises a mark for each" {
  var estuary = with_middle_row("9 7 9 9 9 9 9 9 9 9 9")
  cell = cell_at(2, 3)
  estuary.receive(Stone { cell, rock: :cobble })
  expect estuary.clearance(cell) == 1
  estuary.receive(Stone { cell, rock: :slab })
  expect estuary.clearance(cell) == 6
  expect estuary.stack(cell) == [:cobble, :slab]
}

test "a foothold is lost when the tide draws level with it, but the banks never are" {
  var estuary = with_middle_row("+2 9 9 9 9 9 9 9 9 9 9")
  elsewhere = Stone { cell: cell_at(5, 0), rock: :slab }
  estuary.receive(elsewhere)
  expect estuary.is_dry(cell_at(1, 3))
  estuary.receive(elsewhere)
  expect not estuary.is_dry(cell_at(1, 3))
  expect estuary.is_dry(cell_at(0, 3)) and estuary.is_dry(cell_at(12, 0))
}
