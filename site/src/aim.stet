// The space that's aimed at, and what the rock in hand would do there.
import ./news
import ./picks
import ./play
import ./rules/forecast { Forecast }
import ./rules/grid { Cell, cell_at, columns, rows }
import ./rules/throwing { Throw }

// The keys carry on from the last aim, even once it's no longer shown.
var last_space = cell_at(3, rows / 2)
var is_aiming = false
pub live space: Cell? = if @is_aiming and not play.is_busy { @last_space } else { none }
pub live outlook = forecast_throw()

// With no rock in hand there's no preview, but the aim still shows, so the keys can reach a stone.
pub live bare_space: Cell? = if picks.in_hand is none and play.can_take_back {
  @space
} else {
  none
}

// An aim that was made by touch waits there for a second one, even once its pointer has gone.
pub var is_by_touch = false

fn forecast_throw() -> Forecast? {
  hand = try picks.in_hand
  forecast.of(play.game, Throw { from: hand.bank, rock: hand.rock, aim: try @space })
}

pub fn move_to(target: Cell?, by_touch: Bool = false) {
  is_same_aim = @is_aiming and target == @last_space
  @is_by_touch = by_touch or (is_same_aim and @is_by_touch)
  @is_aiming = target is not none
  if target is some(cell) { @last_space = cell }
  if @is_aiming and not is_same_aim { news.move_on() }
}

pub fn clear() { move_to(none) }

// The first press of a key only shows where the aim is.
pub fn nudge(across: Int, down: Int) {
  if not @is_aiming { return move_to(@last_space) }
  move_to(
    cell_at(
      (@last_space.column + across).clamp(1, columns - 2),
      (@last_space.row + down).clamp(0, rows - 1),
    )
  )
}
