// The frame round the picture, and aiming at it with a mouse, a finger, a pen or the keys.
import ./picture { Picture }
import ./play
import ./rules/grid { Cell }
import ./scene/camera { Camera, Point }

var camera = camera_for_window()

fn camera_for_window() -> Camera {
  (width, height) = Window.size()
  Camera.for_window(width, height)
}

task follow_window {
  loop {
    await Window.wait_for(["resize"])
    @camera = camera_for_window()
  }
}

// The space where a press began, if letting go there will throw.
var armed: Cell? = none

// A pen's pressure doesn't tell, since a light touch may have none.
var is_pen_down = false

fn is_touching(event: PointerEvent) -> Bool { event.touch or (event.pen and @is_pen_down) }

fn cell_under(event: PointerEvent) -> Cell? {
  point = @camera.from_pixel(Point { x: event.x, y: event.y }, event.width, event.height)
  @camera.pick(play.game.estuary, point)
}

// A finger or a pen may not have hovered, so its touch only aims, unless the aim is there already.
fn press(event: PointerEvent) {
  if event.pen { @is_pen_down = true }
  target = cell_under(event)
  may_throw = not is_touching(event) or play.aim == target
  @armed = if event.button == 0 and may_throw { target } else { none }
  follow(event)
}

// A touch that's about to throw doesn't ask for another.
fn follow(event: PointerEvent) {
  target = cell_under(event)
  play.aim_at(target, by_touch: is_touching(event) and target != @armed)
}

fn release(event: PointerEvent) {
  target = end_press(event) else return
  if cell_under(event) == target and play.aim == target { play.throw() }
}

// Gives the space that was armed.
fn end_press(event: PointerEvent) -> Cell? {
  if event.pen { @is_pen_down = false }
  @armed.take()
}

// With no aim showing, the key brings back the last one, which makes it easy to stack rocks.
fn confirm(event: KeyEvent) {
  if event.repeat { return }
  if play.aim is none { play.nudge_aim(0, 0) } else { play.throw() }
}

// Moves the aim a space in a direction on the screen.
pub fn steer(right: Int, down: Int) {
  if @camera == :wide { play.nudge_aim(right, down) } else { play.nudge_aim(-down, right) }
  Window.focus("estuary")
}

pub view Stage() {
  <svg
    id="estuary"
    viewBox="0 0 {@camera.width} {@camera.height}"
    role="application"
    tabindex="0"
    aria-label="The estuary. Aim with the arrow keys, and throw with Enter."
    on.pointerdown={press(event)}
    on.pointermove={follow(event)}
    on.pointerup={release(event)}
    on.pointercancel={_ = end_press(event)}
    on.pointerleave={if not event.touch and not play.is_aim_by_touch { play.aim_at(none) }}
    on.keydown.enter.prevent={confirm(event)}
    on.keydown.space.prevent={confirm(event)}
  >
    <g aria-hidden="true"><Picture camera={@camera}/></g>
  </svg>
}
