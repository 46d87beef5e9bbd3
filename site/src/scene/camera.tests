import ../rules/grid { cell_at }
import ../rules/helpers { with_middle_row }

test "pointing at the middle of a space picks it, unless it's on a bank" (
  camera: Camera,
  cell: Cell,
) {
  estuary = with_middle_row("3 3 3 3 3 3 3 3 3 3 3")
  expect camera.pick(estuary, camera.middle(cell)) == if cell.is_bank() { none } else { some(cell) }
}

test "pointing at the top of a tall stone picks that stone, and not the space behind it" {
  estuary = with_middle_row("3 3 3 0B 3 3 3 3 3 3 3")
  top = Camera.wide.middle(cell_at(4, 3)).raised(12.0 * mark_height)
  expect Camera.wide.pick(estuary, top) == cell_at(4, 3)
}

test "a pixel is measured from the picture, when the box has room to spare" {
  expect Camera.wide.from_pixel(Point { x: 150.0, y: 120.0 }, 600.0, 500.0)
    == Point { x: 300.0, y: 0.0 }
}
