// What the gestures beside this need to know of a mouse, a finger or a pen.
import ../rules/grid { Cell }
import ../scene/camera { Camera, Point }

// A pen's pressure doesn't tell, since a light touch may have none.
var is_pen_down = false

pub fn track_pen(event: PointerEvent, is_down: Bool) {
  if event.pen { @is_pen_down = is_down }
}

pub fn is_touching(event: PointerEvent) -> Bool { event.touch or (event.pen and @is_pen_down) }

fn pixel_of(event: PointerEvent) -> Point { Point { x: event.x, y: event.y } }

pub fn point_of(event: PointerEvent, camera: Camera) -> Point {
  camera.from_pixel(pixel_of(event), event.width, event.height)
}

// Where a pointer was pressed, and the space that it meant.
pub data Spot { pointer: Int, pixel: Point, cell: Cell }

pub fn Spot.new(event: PointerEvent, cell: Cell) -> Spot {
  Spot { pointer: event.id, pixel: pixel_of(event), cell }
}

// How many pixels a pointer may stray and still be keeping still.
const wobble = 10.0

pub fn Spot.is_kept_by(self, event: PointerEvent) -> Bool {
  event.id == @pointer and @pixel.gap(pixel_of(event)) <= wobble
}
