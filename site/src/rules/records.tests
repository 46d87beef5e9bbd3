import ./level { near }
import ./session { Session }

fn win_first(wasted: Int, is_helped: Bool) -> Win {
  moves = List.filled(wasted, near(:cobble, 1, 0)) + [near(:cobble, 4, 3), near(:cobble, 8, 3)]
  var session = Session.resume(:charted(1), moves)
  if is_helped { session.accept_help() }
  _ = session.call_crossing()
  session.win() else panic("those moves win")
}

test "a helped win counts as a crossing, but neither sets a best nor beats one" {
  var records = Records {}
  records.add(win_first(0, true))
  expect records.has_crossed("estuary=1") and records.best.is_empty()
  records.add(win_first(1, false))
  records.add(win_first(0, true))
  expect records.best.get("estuary=1") == 3 and records.helped == ["estuary=1"]
}
