// The picture of the estuary, and aiming at it with a mouse, a finger or the keys.
import ./play
import ./playback
import ./rules/grid { Cell }
import ./rules/throwing { Bank }
import ./scene/actors { Family, Heap }
import ./scene/aiming { Preview, Reach }
import ./scene/camera { Camera, Point }
import ./scene/effects { Ripples, Thrown }
import ./scene/scenery { Ferry, Gulls, Scenery, TidePost }
import ./scene/stones { Stack, stone_cells }
import ./scene/terrain { Soundings, Terrain }
import ./scene/trails { Flags, NextSteps, Trails }

var camera = camera_for_window()

fn camera_for_window() -> Camera {
  (width, height) = Window.size()
  Camera.for_window(width, height)
}

task follow_window {
  loop {
    await Window.wait_for(["resize"])
    @camera = camera_for_window()
  }
}

// The space where a press began, if letting go there will throw.
var armed: Cell? = none

fn cell_under(event: PointerEvent) -> Cell? {
  point = @camera.from_pixel(Point { x: event.x, y: event.y }, event.width, event.height)
  @camera.pick(play.game.estuary, point)
}

// A finger can't hover, so its first tap only aims.
fn press(event: PointerEvent) {
  target = cell_under(event)
  @armed = if event.button == 0 and (not event.touch or play.aim == target) { target } else { none }
  play.aim_at(target)
}

fn release(event: PointerEvent) {
  target = @armed.take() else return
  if cell_under(event) == target and play.aim == target { play.throw() }
}

// Moves the aim a space in a direction on the screen.
pub fn steer(right: Int, down: Int) {
  if @camera == :wide { play.nudge_aim(right, down) } else { play.nudge_aim(-down, right) }
  Window.focus("estuary")
}

pub view Stage() {
  <svg
    id="estuary"
    viewBox="0 0 {@camera.width} {@camera.height}"
    role="application"
    tabindex="0"
    aria-label="The estuary. Aim with the arrow keys, and throw with Enter."
    on.pointerdown={press(event)}
    on.pointermove={play.aim_at(cell_under(event))}
    on.pointerup={release(event)}
    on.pointercancel={@armed = none}
    on.pointerleave={if not event.touch { play.aim_at(none) }}
    on.keydown.enter.prevent={play.throw()}
    on.keydown.space.prevent={play.throw()}
  >
    <Picture/>
  </svg>
}

view Picture() {
  live estuary = play.game.estuary

  <g aria-hidden="true">
    <Terrain
      bed={@estuary.bed}
      high_water={play.game.high_water}
      tide={@estuary.tide}
      camera={@camera}
    />
    <Scenery camera={@camera}/>
    if @camera == :wide {
      <TidePost marks_left={play.game.high_water - @estuary.tide} at={@camera.place(1.2, -0.55)}/>
    }
    if play.in_hand is some(hand) and not play.is_busy {
      <Reach bank={hand.bank} rock={hand.rock} camera={@camera}/>
    }
    if play.followed is some(walker) and not play.is_busy {
      <NextSteps walker={walker} estuary={@estuary} camera={@camera}/>
    }
    <Trails crossing={play.prospect} estuary={@estuary} camera={@camera}/>
    for cell in stone_cells(@estuary, @camera) key cell.index() {
      <Stack estuary={@estuary} cell={cell} camera={@camera}/>
    }
    <Soundings estuary={@estuary} camera={@camera}/>
    if play.shows_hint { <Flags cells={play.level.hint()} camera={@camera}/> }
    for bank in Bank.all { <Heap game={play.game} bank={bank} camera={@camera}/> }
    if playback.splash is some(splash) {
      <Ripples key={splash.number} at={@camera.middle(splash.cell)}/>
    }
    <Action/>
    if play.outcome == :stranded { <Ferry camera={@camera}/> }
    <Gulls camera={@camera}/>
    if play.outlook is some(forecast) {
      <Preview forecast={forecast} estuary={@estuary} camera={@camera}/>
    }
  </g>
}

// Only this part is drawn again for each frame.
view Action() {
  if playback.scene is some(scene) {
    <Family actors={actors.in_scene(scene, playback.seconds, @camera)}/>
    if scene.missile(playback.seconds, @camera) is some(missile) { <Thrown missile={missile}/> }
  } else {
    <g class.cheering={play.outcome == :safe}>
      <Family actors={actors.at_rest(play.game, @camera)}/>
    </g>
  }
}
