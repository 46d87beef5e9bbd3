// Some clicks change what's under the pointer, and nobody can know what a second one there meant.
// So it's stopped here, before any part of the page hears of it.
import browser
import ./scene/camera { Point }

const pause = 1s

// In pixels.
const radius = 30.0

// Where the latest click or tap ended. It's none if a key has been pressed since.
var lifted_at: Point? = none

pub fn note_lift(event: PointerEvent) {
  @lifted_at = Point { x: event.client_x, y: event.client_y }
}

// The places where no press counts just now, oldest first.
var quiet_spots: List<Point> = []

// A handler calls this to have the page ignore what follows its click or tap. Keys are let be.
pub action ignore_repeats() {
  overlap if running

  spot = copy @lifted_at else return
  @quiet_spots.push(spot)
  await sleep(pause)
  _ = @quiet_spots.remove(0)
}

// The pointers whose press is being ignored. That lasts until they lift, however late.
var strays: List<Int> = []

// Whether the pointer that last went down or up is one of those. A click comes after that.
var is_stray = false

task stop_strays {
  window.on_pointerdown(event => begin(event), capture: true)
  window.on_pointermove(event => drag(event), capture: true)
  window.on_pointerup(event => end(event), capture: true)
  window.on_pointercancel(event => end(event), capture: true)
  window.on_click(event => click(event), capture: true)
  window.on_keydown(_ => @lifted_at = none, capture: true)

  // This is what would move the focus, or select a word.
  window.on_mousedown(event => if @is_stray { swallow(event) }, capture: true)
  await until false
}

fn begin(event: browser.PointerEvent) {
  @is_stray =
    @quiet_spots.any(spot => spot.gap(Point { x: event.client_x, y: event.client_y }) <= radius)
  @strays.retain(id => id != event.pointer_id)
  if @is_stray {
    @strays.push(event.pointer_id)
    event.stop_propagation()
  }
}

// A finger that slid would aim. With no button down, it's a mouse whose lift went to a menu.
fn drag(event: browser.PointerEvent) {
  if @strays.any(id => id == event.pointer_id) and event.buttons != 0 { event.stop_propagation() }
}

fn end(event: browser.PointerEvent) {
  @is_stray = @strays.any(id => id == event.pointer_id)
  @strays.retain(id => id != event.pointer_id)
  if @is_stray { event.stop_propagation() }
}

// A click that a key or a screen reader makes has no count.
fn click(event: browser.PointerEvent) {
  if event.detail == 0 { @lifted_at = none } else if @is_stray { swallow(event) }
}

fn swallow(event: Event) {
  event.prevent_default()
  event.stop_propagation()
}
