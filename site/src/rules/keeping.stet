// What the browser keeps of a game in progress, and which games it lets go.
import json { Json }
import ./level { Move }
import ./place { Place }
import ./session { Session }

const most_games = 20

// A game is kept as its moves, so nothing that's stored can put it where the rules couldn't. The
// one that was played last has the highest `serial`, which a clock that's put back can't upset.
pub data KeptGame { serial: Int, moves: List<Move>, is_helped: Bool = false }
KeptGame is Json { is_saved = true }

// The text to keep. It's none for a game that hasn't begun, or that's been won.
pub fn write(session: Session, serial: Int) -> Text? {
  claim (result is none) == (session.turns.is_empty() or session.win() is not none)

  if session.turns.is_empty() or session.win() is not none { return none }
  json.encode(KeptGame { serial, moves: session.moves(), is_helped: session.is_helped })
}

// The game that an estuary opens with, given the text that was kept for it.
pub fn read(place: Place, text: Str?) -> Session {
  claim result.place == place and not result.is_busy and result.win() is none
  claim result.turns.is_empty() or (parse(text) is some(kept) and kept.moves == result.moves())
  claim result.is_helped == (not result.turns.is_empty() and parse(text)?.is_helped == true)

  kept = parse(text) else return Session(place)
  var session = Session.resume(place, kept.moves)
  if kept.is_helped and not session.turns.is_empty() { session.accept_help() }
  session
}

// A game that isn't won comes back as it was left, with every move that could be undone.
pub proof fn comes_back(left: Session, serial: Int) {
  claim if write(left, serial) returns text {
    if read(left.place, text) returns back {
      if left.win() is none { back.turns == left.turns and back.latest == left.latest }
    }
  }
}

// A reload neither washes the help out of a kept game, nor adds any.
pub proof fn comes_back_as_helped(left: Session, serial: Int) {
  claim if write(left, serial) returns text {
    if read(left.place, text) returns back {
      if text is not none { back.is_helped == left.is_helped }
    }
  }
}

fn parse(text: Str?) -> KeptGame? { json.try_decode<KeptGame>(try text) }

// It's none unless the text is of this very game.
pub fn serial_of(session: Session, text: Str?) -> Int? {
  kept = try parse(text)
  if kept.moves == session.moves() { kept.serial } else { none }
}

// When an estuary's kept game was last played.
pub data Stamp { estuary: Text, serial: Int }

// A game that can't be read is the first to go.
pub fn stamp(estuary: Str, text: Str?) -> Stamp {
  Stamp { estuary, serial: parse(text)?.serial else 0 }
}

// A forged serial that can't be topped is passed over, so that it doesn't stop the next move.
pub fn next_serial(others: [Stamp]) -> Int {
  claim every other in others { other.serial < result or other.serial == Int.max_value() }

  others.filter_map(other => other.serial.checked_add(1)).max() else 1
}

// Those that have to go, to leave room for the game that's just been played.
pub fn surplus(others: [Stamp]) -> List<Stamp> {
  claim others.size - result.size + 1 == min(others.size + 1, 20)
  claim every gone in result {
    others.has(gone) and every other in others { result.has(other) or other.serial >= gone.serial }
  }

  var oldest = others.sorted_by(other => other.serial)
  oldest.truncate(max(0, others.size + 1 - most_games))
  oldest
}
