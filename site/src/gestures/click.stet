// A click or a tap throws, if it's let go on the space where it began.
import ./pointers { is_touching }
import ../aim
import ../play
import ../rules/grid { Cell }

// The space where a press began, if letting go there will throw.
pub var armed: Cell? = none

// A finger or a pen may not have hovered, so its touch only aims, unless the aim is there already.
pub fn begin(event: PointerEvent, target: Cell?) {
  may_throw = not is_touching(event) or aim.space == target
  @armed = if event.button == 0 and may_throw { target } else { none }
}

pub fn finish(target: Cell?) {
  if @armed.take() is some(cell) and target == cell and aim.space == cell { play.throw() }
}

pub fn disarm() { @armed = none }
