// Where a player stands, which is what a hint tells them.
import ./game { Game }
import ./level { Move, played_out }
import ./position { Position }
import ./session { Session }
import ./solver

// A way to win leaves out its last call, so it's empty if everyone left can cross.
pub type Standing = winnable(way: List<Move>) | lost(undos: Int)

pub fn of(session: Session) -> Standing {
  claim if result is :winnable(way) { wins(way, session.latest) }

  // Nobody is sent back past the start, or to a game that's just as lost.
  claim if result is :lost(undos) {
    1 <= undos <= session.turns.size
      and any way: List<Move> { wins(way, session.turns[session.turns.size - undos].before) }
  }

  if checked_way(session.latest) is some(way) { return :winnable(way) }
  for at, turn in reverse session.turns {
    if checked_way(turn.before) is not none { return :lost(session.turns.size - at) }
  }

  panic("every estuary can be won from its start")
}

fn wins(way: [Move], game: Game) -> Bool { played_out(game, way)?.outcome() == :safe }

// The solver has its own picture of the rules, so its answer is played through by the real ones.
fn checked_way(game: Game) -> List<Move>? {
  claim if result is some(way) { wins(way, game) }

  way = try solver.shortest_win(Position.of(game))
  if not wins(way, game) { panic("the solver's moves don't win") }
  way
}
