// The frame round the picture, and aiming at it with a mouse, a finger or the keys.
import ./picture { Picture }
import ./play
import ./rules/grid { Cell }
import ./scene/camera { Camera, Point }

var camera = camera_for_window()

fn camera_for_window() -> Camera {
  (width, height) = Window.size()
  Camera.for_window(width, height)
}

task follow_window {
  loop {
    await Window.wait_for(["resize"])
    @camera = camera_for_window()
  }
}

// The space where a press began, if letting go there will throw.
var armed: Cell? = none

fn cell_under(event: PointerEvent) -> Cell? {
  point = @camera.from_pixel(Point { x: event.x, y: event.y }, event.width, event.height)
  @camera.pick(play.game.estuary, point)
}

// A finger can't hover, so its first tap only aims.
fn press(event: PointerEvent) {
  target = cell_under(event)
  @armed = if event.button == 0 and (not event.touch or play.aim == target) { target } else { none }
  play.aim_at(target)
}

fn release(event: PointerEvent) {
  target = @armed.take() else return
  if cell_under(event) == target and play.aim == target { play.throw() }
}

// With no aim showing, the key brings back the last one, which makes it easy to stack rocks.
fn confirm(event: KeyEvent) {
  if event.repeat { return }
  if play.aim is none { play.nudge_aim(0, 0) } else { play.throw() }
}

// Moves the aim a space in a direction on the screen.
pub fn steer(right: Int, down: Int) {
  if @camera == :wide { play.nudge_aim(right, down) } else { play.nudge_aim(-down, right) }
  Window.focus("estuary")
}

pub view Stage() {
  <svg
    id="estuary"
    viewBox="0 0 {@camera.width} {@camera.height}"
    role="application"
    tabindex="0"
    aria-label="The estuary. Aim with the arrow keys, and throw with Enter."
    on.pointerdown={press(event)}
    on.pointermove={play.aim_at(cell_under(event))}
    on.pointerup={release(event)}
    on.pointercancel={@armed = none}
    on.pointerleave={if not event.touch { play.aim_at(none) }}
    on.keydown.enter.prevent={confirm(event)}
    on.keydown.space.prevent={confirm(event)}
  >
    <g aria-hidden="true"><Picture camera={@camera}/></g>
  </svg>
}
