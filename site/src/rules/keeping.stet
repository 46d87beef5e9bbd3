// What the browser keeps of a game in progress.
import json { Json }
import ./level { Move }
import ./place { Place }
import ./session { Session }

// Only the moves are kept, so nothing that's stored can put a game where the rules couldn't.
pub data KeptGame { moves: List<Move> }
KeptGame is Json { is_saved = true }

// The text to keep. It's none for a game that hasn't begun, or that's been won.
pub fn write(session: Session) -> Text? {
  if session.turns.is_empty() or session.win() is not none { return none }
  json.encode(KeptGame { moves: session.moves() })
}

// The game that an estuary opens with, given the text that was kept for it.
pub fn read(place: Place, text: Str?) -> Session {
  Session.resume(place, parse(text)?.moves else [])
}

fn parse(text: Str?) -> KeptGame? { json.try_decode<KeptGame>(try text) }
