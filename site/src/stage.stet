// The frame round the picture, and aiming or taking a stone back with a mouse, a finger, a pen or
// the keys.
import ./aim
import ./picture { Picture }
import ./play
import ./rules/grid { Cell }
import ./scene/camera { Camera, Point }

var camera = camera_for_window()

fn camera_for_window() -> Camera {
  (width, height) = Window.size()
  Camera.for_window(width, height)
}

task follow_window {
  loop {
    await Window.wait_for(["resize"])
    @camera = camera_for_window()
  }
}

// The space where a press began, if letting go there will throw.
var armed: Cell? = none

// A pen's pressure doesn't tell, since a light touch may have none.
var is_pen_down = false

fn is_touching(event: PointerEvent) -> Bool { event.touch or (event.pen and @is_pen_down) }

// Where a pointer was pressed to take a stone back. For as long as it keeps still it means the same
// space, even once the top that it picked has gone, and it doesn't aim afresh over the news. But
// unless it's a touch that's still down, it lets go for another space's stone or height.
data Grip { pointer: Int, at: Point, cell: Cell }
var grip: Grip? = none

// How many pixels a pointer may stray and still be keeping still.
const wobble = 10.0

fn take_grip(event: PointerEvent, cell: Cell) {
  @grip = Grip { pointer: event.id, at: Point { x: event.x, y: event.y }, cell }
}

fn lose_grip(event: PointerEvent) {
  if @grip?.pointer == event.id { @grip = none }
}

fn gripped(event: PointerEvent) -> Cell? {
  held = try @grip
  is_still = held.at.gap(Point { x: event.x, y: event.y }) <= wobble
  is_on_another =
    @camera.drawn_at(play.game.estuary, point_of(event)) is some(cell) and cell != held.cell
  keeps_hold = is_still and (is_touching(event) or not is_on_another)
  if held.pointer == event.id and keeps_hold { held.cell } else { none }
}

fn point_of(event: PointerEvent) -> Point {
  @camera.from_pixel(Point { x: event.x, y: event.y }, event.width, event.height)
}

fn cell_under(event: PointerEvent) -> Cell? {
  if gripped(event) is some(cell) { return cell }
  @camera.pick(play.game.estuary, point_of(event))
}

// A finger or a pen may not have hovered, so its touch only aims, unless the aim is there already.
fn press(event: PointerEvent) {
  hold.stop()
  target = cell_under(event)
  if event.pen { @is_pen_down = true }
  may_throw = not is_touching(event) or aim.space == target
  @armed = if event.button == 0 and may_throw { target } else { none }
  follow(event)
  cell = target else return
  if event.button == 2 { return right_click(event, cell) }
  is_on_stone = play.can_take_back and play.game.estuary.has_stone(cell)
  if is_touching(event) and event.button == 0 and is_on_stone {
    take_grip(event, cell)
    hold()
  }
}

// A touch that stays on a stone for a second won't throw, whether or not it takes the stone back.
action hold() {
  restart if running

  game = copy play.game
  await sleep(1s)
  @armed = none
  cell = @grip?.cell else return
  if play.game != game { return }

  // Otherwise the next tap here would throw, with no preview in the news to warn of it.
  aim.clear()
  play.take_back(cell)
}

fn right_click(event: PointerEvent, cell: Cell) {
  if not play.can_take_back { return }
  take_grip(event, cell)
  play.take_back(cell)
}

// A Mac's Control-click begins as an ordinary press. Any other call for a menu is either a press
// that's been dealt with, or a finger's or a key's, which isn't a right-click.
fn ask_for_menu(event: PointerEvent) {
  if event.ctrl and @armed.take() is some(cell) { right_click(event, cell) }
}

fn move(event: PointerEvent) {
  if gripped(event) is not none { return }
  lose_grip(event)
  follow(event)
}

fn leave(event: PointerEvent) {
  lose_grip(event)
  if not event.touch and not aim.is_by_touch { aim.clear() }
}

// A touch that's about to throw doesn't ask for another.
fn follow(event: PointerEvent) {
  target = cell_under(event)
  aim.move_to(target, by_touch: is_touching(event) and target != @armed)
}

fn release(event: PointerEvent) {
  target = end_press(event) else return
  if cell_under(event) == target and aim.space == target { play.throw() }
  lose_grip(event)
}

// Gives the space that was armed.
fn end_press(event: PointerEvent) -> Cell? {
  hold.stop()
  if event.pen { @is_pen_down = false }
  @armed.take()
}

// With no aim showing, the key brings back the last one, which makes it easy to stack rocks.
fn confirm(event: KeyEvent) {
  if event.repeat { return }
  if aim.space is none { aim.nudge(0, 0) } else { play.throw() }
}

// Moves the aim a space in a direction on the screen.
pub fn steer(right: Int, down: Int) {
  if @camera == :wide { aim.nudge(right, down) } else { aim.nudge(-down, right) }
  Window.focus("estuary")
}

pub view Stage() {
  <svg
    id="estuary"
    viewBox="0 0 {@camera.width} {@camera.height}"
    role="application"
    tabindex="0"
    aria-label="The estuary. Aim with the arrow keys, and throw with Enter."
    on.pointerdown={press(event)}
    on.pointermove={move(event)}
    on.pointerup={release(event)}
    on.pointercancel={_ = end_press(event)}
    on.pointerleave={leave(event)}
    on.contextmenu={ask_for_menu(event)}
    on.keydown.enter.prevent={confirm(event)}
    on.keydown.space.prevent={confirm(event)}
  >
    <g aria-hidden="true"><Picture camera={@camera}/></g>
  </svg>
}
