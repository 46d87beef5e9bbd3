// Taking back one stone. The moves since its throw are made again without it, so the game is always
// one that could have been played, and Undo and a kept game need to know nothing of this.
import ./family { Walker }
import ./game { Game }
import ./grid { Cell }
import ./session { Session, Turn }
import ./throwing { Throw }

// `needed` has those who couldn't have crossed when they did without the stone, and `held_back`
// those who would have crossed at a call that its mark of the tide kept them from.
pub type Objection =
  | no_stone
  | not_thrown
  | stopped_slab
  | needed(List<Walker>)
  | held_back(List<Walker>)

pub fn is_offered(session: Session) -> Bool {
  not session.is_busy and session.latest.outcome() == :undecided
}

// Takes back the top stone in a space, and gives the throw that had put it there. It's none, and
// nothing changes, while a move plays out or once the game is decided.
pub fn retrieve(edit session: Session, cell: Cell) -> Throw? {
  if not is_offered(session) { return none }
  if not session.latest.estuary.has_stone(cell) { fail Objection.no_stone }
  at = session.turns.find_last_where(turn => rests_in(turn, cell)) else fail Objection.not_thrown
  :throw(told) = copy session.turns[at].event else panic("only a throw leaves a stone")

  var replay = copy session
  while replay.turns.size > at { _ = replay.take_back() }
  for turn in session.turns[at + 1..] { repeat(edit replay, turn) }
  if who_differs(session.latest, replay.latest) is some(objection) { fail objection }
  session = replay
  told.throw
}

fn rests_in(turn: Turn, cell: Cell) -> Bool {
  turn.event is :throw(told) and told.flight.rests == cell
}

// Makes a later move again. It fails if that can't be done, or would leave a stone somewhere else.
fn repeat(edit replay: Session, turn: Turn) {
  match turn.event {
    :throw(told) => {
      again = replay.throw(told.throw) else fail who_differs(turn.before, replay.latest)
        else panic("its rock and thrower are there")
      if again.flight.rests != told.flight.rests { fail Objection.stopped_slab }
    }
    :crossing(made) => if replay.call_crossing() is none {
      fail who_differs(turn.before, replay.latest) else Objection.needed(made.walkers)
    }
  }

  replay.finish_move()
}

// It's none if everyone is on the same bank in both games.
fn who_differs(played: Game, replayed: Game) -> Objection? {
  behind = played.walkers_on(:shore).filter(walker => replayed.bank_of(walker) == :sandbank)
  ahead = played.walkers_on(:sandbank).filter(walker => replayed.bank_of(walker) == :shore)
  if not behind.is_empty() { return :needed(behind) }
  if not ahead.is_empty() { return :held_back(ahead) }
  none
}
