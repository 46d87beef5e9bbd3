// A right-click takes a stone back at once. A pen's side button makes one too.
import ./click
import ./hold
import ./pause
import ./pointers { Spot }
import ../play
import ../rules/grid { Cell }

pub fn make(event: PointerEvent, cell: Cell) {
  if not play.can_take_back { return }
  hold.end_unless_for(event)
  pause.begin(Spot(event, cell))
  play.take_back(cell)
}

// A Mac's Control-click begins as an ordinary press. Any other call for a menu is either a press
// that's been dealt with, or a finger's or a key's, which isn't a right-click.
pub fn ask_for_menu(event: PointerEvent) {
  if not event.ctrl { return }
  cell = copy click.armed else return
  click.disarm()
  make(event, cell)
}
