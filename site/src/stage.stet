// The frame round the picture, which hears the pointers and the keys. It aims with them, and hands
// the rest to gestures/, where each gesture has a file.
import ./aim
import ./gestures/click
import ./gestures/hold
import ./gestures/pause
import ./gestures/pointers
import ./gestures/right_click
import ./picture { Picture }
import ./play
import ./rules/grid { Cell }
import ./scene/camera { Camera }

var camera = camera_for_window()

fn camera_for_window() -> Camera {
  (width, height) = Window.size()
  Camera.for_window(width, height)
}

task follow_window {
  loop {
    await Window.wait_for(["resize"])
    @camera = camera_for_window()
  }
}

fn kept_space(event: PointerEvent) -> Cell? {
  if hold.kept_space(event) is some(cell) { cell } else { pause.kept_space(event, @camera) }
}

fn space_meant(event: PointerEvent) -> Cell? {
  if kept_space(event) is some(cell) { return cell }
  @camera.pick(play.game.estuary, pointers.point_of(event, @camera))
}

// A touch that's about to throw doesn't ask for another.
fn aim_with(event: PointerEvent) {
  target = space_meant(event)
  aim.move_to(target, by_touch: pointers.is_touching(event) and target != click.armed)
}

// A press aims, and may be the start of any of the gestures.
fn press(event: PointerEvent) {
  target = space_meant(event)
  pointers.track_pen(event, is_down: true)
  hold.interrupt()
  click.begin(event, target)
  aim_with(event)
  cell = target else return
  if event.button == 0 { hold.begin(event, cell) }
  if event.button == 2 { right_click.make(event, cell) }
}

fn move(event: PointerEvent) {
  if kept_space(event) is not none { return }
  stray(event)
  aim_with(event)
}

fn leave(event: PointerEvent) {
  stray(event)
  if not event.touch and not aim.is_by_touch { aim.clear() }
}

fn stray(event: PointerEvent) {
  hold.end_for(event)
  pause.end_for(event)
}

fn release(event: PointerEvent) {
  lift(event)
  if click.armed is none { return }
  click.finish(space_meant(event))
  pause.end_for(event)
}

fn cancel(event: PointerEvent) {
  lift(event)
  click.disarm()
}

fn lift(event: PointerEvent) {
  pointers.track_pen(event, is_down: false)
  hold.lift(event)
}

// With no aim showing, the key brings back the last one, which makes it easy to stack rocks.
fn confirm(event: KeyEvent) {
  if event.repeat { return }
  if aim.space is none { aim.nudge(0, 0) } else { play.throw() }
}

// Moves the aim a space in a direction on the screen.
pub fn steer(right: Int, down: Int) {
  if @camera == :wide { aim.nudge(right, down) } else { aim.nudge(-down, right) }
  Window.focus("estuary")
}

pub view Stage() {
  <svg
    id="estuary"
    viewBox="0 0 {@camera.width} {@camera.height}"
    role="application"
    tabindex="0"
    aria-label="The estuary. Aim with the arrow keys, and throw with Enter."
    on.pointerdown={press(event)}
    on.pointermove={move(event)}
    on.pointerup={release(event)}
    on.pointercancel={cancel(event)}
    on.pointerleave={leave(event)}
    on.contextmenu={right_click.ask_for_menu(event)}
    on.keydown.enter.prevent={confirm(event)}
    on.keydown.space.prevent={confirm(event)}
  >
    <g aria-hidden="true"><Picture camera={@camera}/></g>
  </svg>
}
