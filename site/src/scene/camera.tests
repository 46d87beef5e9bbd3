import ../rules/estuary { Stone }
import ../rules/grid { cell_at }
import ../rules/helpers { with_middle_row }

test "pointing at the middle of a space picks it, unless it's on a bank" (
  camera: Camera,
  cell: Cell,
) {
  estuary = with_middle_row("3 3 3 3 3 3 3 3 3 3 3")
  expect camera.pick(estuary, camera.middle(cell)) == if cell.is_bank() { none } else { some(cell) }
}

test "pointing at the top of a tall stone picks that stone, and not the space behind it" {
  estuary = with_middle_row("3 3 3 0B 3 3 3 3 3 3 3")
  far_edge = Camera.wide.surface(estuary, cell_at(4, 3)).raised(14.0)
  expect Camera.wide.pick(estuary, far_edge) == cell_at(4, 3)
}

test "however tall the stacks are, each one and its height lie clear of every other space's" (
  camera: Camera,
  stones: List<Stone>,
) {
  estuary = Estuary.at_low_water(List.filled(91, 9), stones.flat_map(stone => [stone; 5]))
  for cell in all_cells().filter(cell => not cell.is_bank()) {
    (foot, top) = (camera.middle(cell), camera.surface(estuary, cell))
    for x in [foot.x - 31.0, foot.x + 31.0] {
      for y in [top.y - 17.5, foot.y + 17.5] { expect camera.pick(estuary, Point { x, y }) == cell }
    }
  }
}

test "a pixel is measured from the picture, when the box has room to spare" {
  expect Camera.wide.from_pixel(Point { x: 150.0, y: 120.0 }, 600.0, 500.0)
    == Point { x: 300.0, y: 0.0 }
}
