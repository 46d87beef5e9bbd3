// The hint that's been asked for. It's worked out in a worker, so that play goes on meanwhile.
import worker
import ./aim
import ./news
import ./picks
import ./play
import ./rules/grid { Cell }
import ./rules/level { Move }
import ./rules/standing { Standing }
import ./rules/throwing { Hand }
import ./words

const patience = 5s

type State = hidden | thinking | unsure | told(Standing) | shown(Move)

var state = State.hidden
pub live is_on = @state != :hidden
pub live offers_go_back = @state is :told(:lost(_))
pub live can_ask = play.current.win() is none
live next_move: Move? = if @state is :told(:winnable(way)) { way.first() } else { none }
pub live offers_move = @next_move is not none
pub live flagged: Cell? = if @state is :shown(:throw(throw)) { throw.aim } else { none }

fn sentence() -> Text? {
  match @state {
    :hidden => none
    :thinking => "Thinking…"
    :unsure => "I can't tell from here."
    :told(answer) => words.how_it_stands(answer)
    :shown(:throw(throw)) => words.advise_throw(throw)
    :shown(:call) => words.advise_call(play.current.latest.next_crossing().walkers)
  }
}

pub fn press() {
  if not @can_ask { return }
  aim.clear()
  if copy @next_move is some(move) { return show(move) }
  if @is_on { hide() } else { think() }
}

fn show(move: Move) {
  play.accept_help()
  if move is :throw(throw) {
    picks.pick_rock(Hand { bank: throw.from, rock: throw.rock })
    aim.move_to(throw.aim)
  }

  say(:shown(move))
}

tested claim if @state is :shown(_) { play.current.is_helped }

// A lost game's card offers this before any hint has said how far.
pub fn go_back() {
  if copy @state is :told(:lost(undos)) { play.undo(moves: undos) } else { think(to_go_back: true) }
}

// Whatever changes the game calls this, so an answer never outlives the game that it's about.
pub fn hide() {
  think.stop()
  say(:hidden)
}

tested claim (@state == :thinking) == think.running

action think(to_go_back: Bool = false) {
  restart if running

  say(:thinking)
  session = copy play.current
  found = await race(
    () => await worker.run(() => standing.of(session)),
    () => {
      await sleep(patience)
      none
    },
  )

  answer = found else return say(:unsure)
  if to_go_back and answer is :lost(undos) { play.undo(moves: undos) } else { say(:told(answer)) }
}

fn say(take next: State) {
  @state = next

  // A throw that's shown has no preview yet if another is still in the air.
  over = if @state is :shown(:throw(throw)) { some(throw) } else { aim.outlook?.throw }
  news.tell_hint(sentence(), over)
}
