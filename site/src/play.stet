// The game that's being played, and everything that the player can do to it.
import router
import ./hint
import ./journey
import ./news
import ./playback
import ./rules/family { Walker }
import ./rules/forecast
import ./rules/game { Game }
import ./rules/grid { Cell, cell_at, columns, rows }
import ./rules/taking_back
import ./rules/throwing { Hand, Throw, all_hands }
import ./scene/motion { Scene }
import ./shelf
import ./words

pub var current = shelf.resume(journey.place_in_address())
pub live place = @current.place
pub live level = @current.level
pub live game = @current.shown()
pub live is_busy = @current.is_busy
pub live outcome = @game.outcome()
pub live can_undo = not @current.turns.is_empty()
pub live can_restart = @can_undo or @current.is_helped
pub live can_take_back = taking_back.is_offered(@current)

// The move that's being played out.
pub live scene: Scene? = if @is_busy and @current.turns.last() is some(turn) {
  Scene { before: turn.before, after: @current.latest, event: turn.event }
} else {
  none
}

// Otherwise the page would be stuck on a move that nothing is going to finish.
tested claim @is_busy == playback.show.running

// What a call would bring about now.
pub live prospect = @game.next_crossing()
pub live can_call = not @is_busy and not @prospect.walkers.is_empty()

// The picture shows where a stone would help one of those who have no route.
var chosen: Walker? = none
live stuck = @game.walkers_on(:sandbank).filter(walker => not @prospect.walkers.has(walker))

pub live followed: Walker? = if @chosen is some(walker) and @stuck.has(walker) {
  walker
} else {
  @stuck.first()
}

// The rock that was picked stays in hand for as long as there's one like it to throw.
var picked: Hand? = none
pub live hands = hands_in(@game)

pub live in_hand: Hand? = if @picked is some(hand) and @hands.has(hand) {
  hand
} else {
  @hands.first()
}

// The keys carry on from the last aim, even once it's no longer shown.
var last_aim = cell_at(3, rows / 2)
var is_aiming = false
pub live aim: Cell? = if @is_aiming and not @is_busy { @last_aim } else { none }
pub live outlook = forecast_aim()

// With no rock in hand there's no preview, but the aim still shows, so the keys can reach a stone.
pub live bare_aim: Cell? = if @in_hand is none and @can_take_back { @aim } else { none }

// An aim that was made by touch waits there for a second one, even once its pointer has gone.
pub var is_aim_by_touch = false

fn hands_in(position: Game) -> List<Hand> {
  all_hands.filter(hand => position.obstacle(hand.bank, hand.rock) is none)
}

fn forecast_aim() -> forecast.Forecast? {
  hand = try @in_hand
  forecast.of(@game, Throw { from: hand.bank, rock: hand.rock, aim: try @aim })
}

pub fn follow(walker: Walker) { @chosen = walker }

pub fn pick(hand: Hand) {
  @picked = hand
  news.move_on()
}

pub fn pick_next() {
  hand = @in_hand else return
  at = @hands.find(hand) else panic("the rock in hand is one that can be thrown")
  pick(@hands[(at + 1) % @hands.size])
}

pub fn aim_at(target: Cell?, by_touch: Bool = false) {
  is_same_aim = @is_aiming and target == @last_aim
  @is_aim_by_touch = by_touch or (is_same_aim and @is_aim_by_touch)
  @is_aiming = target is not none
  if target is some(cell) { @last_aim = cell }
  if @is_aiming and not is_same_aim { news.move_on() }
}

// The first press of a key only shows where the aim is.
pub fn nudge_aim(across: Int, down: Int) {
  if not @is_aiming { return aim_at(@last_aim) }
  aim_at(
    cell_at(
      (@last_aim.column + across).clamp(1, columns - 2),
      (@last_aim.row + down).clamp(0, rows - 1),
    )
  )
}

pub fn throw() {
  wanted = copy @outlook else return
  told = @current.throw(wanted.throw) else panic("a throw that was forecast has been refused")
  begin_move(words.after_throw(told))
}

pub fn call_crossing() {
  crossing = @current.call_crossing() else return
  begin_move(words.after_crossing(crossing.walkers, @current.latest.walkers_on(:sandbank)))

  // A won game has left the shelf by now, so it can't take the room that its result needs.
  if @current.win() is some(win) { journey.record(win) }
}

fn begin_move(report: Str) {
  playback.show(@scene else panic("no move has been made"))
  hint.hide()
  news.report(report)
  @is_aiming = false
  shelf.keep(@current)
}

pub fn accept_help() {
  @current.accept_help()
  shelf.amend(@current)
}

pub fn finish_move() { @current.finish_move() }

pub fn undo(moves: Int = 1) {
  playback.stop()
  if not @can_undo { return }
  for _ in 0..moves { _ = @current.undo() }
  hint.hide()
  news.report("That's been taken back.")
  shelf.keep(@current)
}

// Takes back the top stone in a space, or says why it can't.
pub fn take_back(cell: Cell) {
  taken = taking_back.take_back(edit @current, cell) catch objection {
    return news.tell_of_stone(words.why_it_stays(objection))
  }

  throw = taken else return
  playback.stop()
  hint.hide()
  news.tell_of_stone(words.after_taking_back(throw))
  shelf.keep(@current)
}

pub fn start_over() {
  @current.restart()
  set_out()
  shelf.keep(@current)
}

// Drops all that belonged to the game that was showing before.
fn set_out() {
  playback.stop()
  hint.hide()
  @picked = none
  @chosen = none
  @is_aiming = false
  news.report(none)
}

task follow_address {
  restart on router.url

  wanted = journey.place_in_address()
  if wanted != @place {
    @current = shelf.resume(wanted)
    set_out()
  }

  // A bare address would lead somewhere else after a win, so Back needs the full one.
  router.replace(wanted.link())
}
