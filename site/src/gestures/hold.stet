// A finger or a pen that's held still on a stone for a second takes it back.
import ./click
import ./pause
import ./pointers { Spot, is_touching }
import ../aim
import ../play
import ../rules/grid { Cell }

// Where a touch came down on a stone, until it strays or lifts.
var spot: Spot? = none

pub fn begin(event: PointerEvent, cell: Cell) {
  is_on_stone = play.can_take_back and play.game.estuary.has_stone(cell)
  if not is_touching(event) or not is_on_stone { return }
  pause.cancel()
  @spot = Spot(event, cell)
  count_down()
}

// A touch that stays on a stone for a second won't throw, whether or not it takes the stone back.
action count_down() {
  restart if running

  game = copy play.game
  await sleep(1s)
  click.disarm()
  cell = @spot?.cell else return
  if play.game != game { return }

  // Otherwise the next tap here would throw, with no preview in the news to warn of it.
  aim.clear()
  play.take_back(cell)
}

// Any pointer that goes down or up stops the count.
pub fn interrupt() { count_down.stop() }

// A touch that keeps still means the same space, whatever is drawn under it.
pub fn kept_space(event: PointerEvent) -> Cell? {
  held = try @spot
  if held.is_kept_by(event) { held.cell } else { none }
}

// A pen may go on hovering where it was held, so a pause follows.
pub fn lift(event: PointerEvent) {
  interrupt()
  if @spot?.pointer == event.id and @spot.take() is some(held) { pause.begin(held) }
}

pub fn end_for(event: PointerEvent) {
  if @spot?.pointer == event.id { @spot = none }
}

// Only one pointer keeps a space at a time.
pub fn end_unless_for(event: PointerEvent) {
  if @spot?.pointer != event.id { @spot = none }
}
