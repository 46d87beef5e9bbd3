// Where things go in the picture. On a wide screen the family crosses from left to right, and on a
// tall one from bottom to top. The water's surface stays put, and things stand out of it.
import ../rules/estuary { Estuary }
import ../rules/grid { Cell, all_cells }

// How much of the picture one mark of height takes, where there's room.
pub const mark_height = 2.6

// How far a rock's foot or top, or a height in the largest type, spreads from its middle.
// Picking relies on this, so it has to cover the shapes in stones.stet, and the type that's sized
// in terrain.css and stones.css.
const half_width = 32.0
const half_depth = 18.0

pub data Point { x: F64, y: F64 }

pub fn Point.toward(self, other: Point, part: F64) -> Point {
  Point { x: @x + (other.x - @x) * part, y: @y + (other.y - @y) * part }
}

pub fn Point.raised(self, by: F64) -> Point { Point { x: @x, y: @y - by } }
pub fn Point.gap(self, other: Point) -> F64 { (other.x - @x).hypot(other.y - @y) }
pub fn Point.svg(self) -> Text { "{@x.round_to(1)} {@y.round_to(1)}" }

// `spacing` is how far up the picture it is from a space to those just behind it.
pub table Camera | width: F64 | height: F64 | spacing: F64 {
  wide           | 1200.0     | 520.0       | 59.0
  tall           | 710.0      | 830.0       | 50.0
}

pub fn Camera.for_window(width: Int, height: Int) -> Camera {
  if width < height { :tall } else { :wide }
}

// `across` is in columns and `down` is in rows, and either may be beyond the playing area.
pub fn Camera.place(self, across: F64, down: F64) -> Point {
  match self {
    :wide => Point { x: 168.0 + across * 72.0, y: 92.0 + down * @spacing }
    :tall => Point { x: 43.0 + down * 96.0, y: 730.0 - across * @spacing }
  }
}

pub fn Camera.middle(self, cell: Cell) -> Point {
  @place(F64(cell.column), F64(cell.half_rows()) / 2.0)
}

// How much each mark takes in a stack that's so many marks out of the water. A tall one is squashed
// to stop short of the spaces behind, so that it hides no height and no stone.
pub fn Camera.per_mark(self, marks: Int) -> F64 {
  if marks == 0 { return mark_height }
  min(mark_height, (@spacing - 2.0 * half_depth) / F64(marks))
}

// Where a foot or a falling rock would meet this cell. Sand is drawn flat, as on a chart.
pub fn Camera.surface(self, estuary: Estuary, cell: Cell) -> Point {
  marks = if estuary.has_stone(cell) { max(0, estuary.clearance(cell)) } else { 0 }
  @middle(cell).raised(F64(marks) * @per_mark(marks))
}

// The point of the picture under a pixel, when the picture is fitted into the middle of a box.
pub fn Camera.from_pixel(self, pixel: Point, box_width: F64, box_height: F64) -> Point {
  scale = min(box_width / @width, box_height / @height)
  Point {
    x: (pixel.x - box_width / 2.0) / scale + @width / 2.0,
    y: (pixel.y - box_height / 2.0) / scale + @height / 2.0,
  }
}

// The space whose stone or height is drawn at a point.
pub fn Camera.drawn_at(self, estuary: Estuary, point: Point) -> Cell? {
  all_cells().first_where(cell => not cell.is_bank() and @covers(estuary, cell, point))
}

fn Camera.covers(self, estuary: Estuary, cell: Cell, point: Point) -> Bool {
  foot = @middle(cell)
  (point.x - foot.x).abs() <= half_width
    and @surface(estuary, cell).y - half_depth < point.y <= foot.y + half_depth
}

// The space that a point aims at. Between the stones and the heights, it's the nearest.
pub fn Camera.pick(self, estuary: Estuary, point: Point) -> Cell? {
  if @drawn_at(estuary, point) is some(cell) { return cell }
  nearest = try all_cells().min_by(cell => point.gap(@middle(cell)).ordered_bits())
  if nearest.is_bank() or point.gap(@middle(nearest)) > 55.0 { none } else { nearest }
}
