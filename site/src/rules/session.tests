import ./grid { Column, cell_at }
import ./level { far, near }
import ./levels

fn cobble_at(column: Column) -> Throw {
  Throw { from: :sandbank, rock: :cobble, aim: cell_at(column, 3) }
}

test "a move counts at once, but is only shown when it has played out" {
  var session = Session(:charted(1))
  expect session.throw(cobble_at(4)) is not none
  expect session.latest.estuary.tide == 1 and session.shown().estuary.tide == 0
  expect session.throw(cobble_at(8)) is none and session.call_crossing() is none
  session.finish_move()
  expect session.shown().estuary.tide == 1
}

test "Undo reverses a call without a mark, and a throw with one" {
  var session = Session(:charted(1))
  _ = session.throw(cobble_at(4))
  session.finish_move()
  expect session.call_crossing()?.walkers == [:mom, :uncle]
  expect session.undo()
  expect session.shown().estuary.tide == 1 and session.shown().walkers_on(:shore).is_empty()
  expect session.undo() and session == Session(:charted(1))
  expect not session.undo()
}

test "a call that takes nobody isn't a move" {
  var session = Session(:charted(2))
  expect session.call_crossing() is none and session.turns.is_empty()
}

test "at each move of each charted estuary, the moves so far bring the game back" {
  at = each(0..levels.all.size)
  var left = Session(:charted(at + 1))
  for move in levels.all[at].solution {
    match move {
      :throw(throw) => expect left.throw(throw) is not none
      :call => expect left.call_crossing() is not none
    }

    back = Session.resume(left.place, left.moves())
    left.finish_move()
    expect back == left
  }
}

test "moves that the rules refuse, or that win, bring back a fresh game" {
  cobble = near(:cobble, 1, 0)
  spoiled: List<List<Move>> = [
    List.filled(5, cobble),
    [cobble, near(:boulder, 1, 0)],
    [cobble, near(:cobble, 0, 3)],
    [cobble, far(:cobble, 9, 3)],
    [:call, :call],
    [near(:cobble, 4, 3), near(:cobble, 8, 3), :call],
  ]
  for moves in spoiled {
    expect Session.resume(:charted(1), moves) == Session(:charted(1))
  }
}

test "help outlasts a move and an Undo, but not a restart" {
  var session = Session(:charted(1))
  session.accept_help()
  _ = session.throw(cobble_at(4))
  expect session.undo() and session.is_helped
  session.restart()
  expect session == Session(:charted(1))
}
