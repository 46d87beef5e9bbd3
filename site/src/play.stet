// The game that's being played, and all that can change it.
import ./aim
import ./hint
import ./journey
import ./news
import ./picks
import ./playback
import ./rules/grid { Cell }
import ./rules/place { Place }
import ./rules/taking_back
import ./scene/motion { Scene }
import ./shelf
import ./words

pub var current = shelf.resume(journey.place_in_address())
pub live place = @current.place
pub live level = @current.level
pub live game = @current.shown()
pub live is_busy = @current.is_busy
pub live outcome = @game.outcome()
pub live can_undo = not @current.turns.is_empty()
pub live can_restart = @can_undo or @current.is_helped
pub live can_take_back = taking_back.is_offered(@current)

// The move that's being played out.
pub live scene: Scene? = if @is_busy and @current.turns.last() is some(turn) {
  Scene { before: turn.before, after: @current.latest, event: turn.event }
} else {
  none
}

// Otherwise the page would be stuck on a move that nothing is going to finish.
tested claim @is_busy == playback.show.running

// What a call would bring about now.
pub live prospect = @game.next_crossing()
pub live can_call = not @is_busy and not @prospect.walkers.is_empty()

pub fn throw() {
  wanted = copy aim.outlook else return
  told = @current.throw(wanted.throw) else panic("a throw that was forecast has been refused")
  begin_move(words.after_throw(told))
}

pub fn call_crossing() {
  crossing = @current.call_crossing() else return
  begin_move(words.after_crossing(crossing.walkers, @current.latest.walkers_on(:sandbank)))

  // A won game has left the shelf by now, so it can't take the room that its result needs.
  if @current.win() is some(win) { journey.record(win) }
}

fn begin_move(report: Str) {
  playback.show(@scene else panic("no move has been made"))
  hint.hide()
  news.report(report)
  aim.clear()
  shelf.keep(@current)
}

pub fn accept_help() {
  @current.accept_help()
  shelf.amend(@current)
}

pub fn finish_move() { @current.finish_move() }

pub fn undo(moves: Int = 1) {
  playback.stop()
  if not @can_undo { return }
  for _ in 0..moves { _ = @current.undo() }
  hint.hide()
  news.report("That's been taken back.")
  shelf.keep(@current)
}

// Takes back the top stone in a space, or says why it can't.
pub fn take_back(cell: Cell) {
  taken = taking_back.take_back(edit @current, cell) catch objection {
    return news.tell_of_stone(words.why_it_stays(objection))
  }

  throw = taken else return
  playback.stop()
  hint.hide()
  news.tell_of_stone(words.after_taking_back(throw))
  shelf.keep(@current)
}

pub fn start_over() {
  @current.restart()
  set_out()
  shelf.keep(@current)
}

pub fn open(wanted: Place) {
  if wanted == @place { return }
  @current = shelf.resume(wanted)
  set_out()
}

// Drops all that belonged to the game that was showing before.
fn set_out() {
  playback.stop()
  hint.hide()
  picks.clear()
  aim.clear()
  news.report(none)
}
