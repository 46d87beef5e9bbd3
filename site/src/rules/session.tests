import ./grid { Column, cell_at }

fn cobble_at(column: Column) -> Throw {
  Throw { from: :sandbank, rock: :cobble, aim: cell_at(column, 3) }
}

test "a move counts at once, but is only shown when it has played out" {
  var session = Session(:charted(1))
  expect session.throw(cobble_at(4)) is not none
  expect session.latest.estuary.tide == 1 and session.shown().estuary.tide == 0
  expect session.throw(cobble_at(8)) is none and session.call_crossing() is none
  session.finish_move()
  expect session.shown().estuary.tide == 1
}

test "Undo takes back a call without a mark, and a throw with one" {
  var session = Session(:charted(1))
  _ = session.throw(cobble_at(4))
  session.finish_move()
  expect session.call_crossing()?.walkers == [:mom, :uncle]
  expect session.take_back()
  expect session.shown().estuary.tide == 1 and session.shown().walkers_on(:shore).is_empty()
  expect session.take_back() and session == Session(:charted(1))
  expect not session.take_back()
}

test "a call that takes nobody isn't a move" {
  var session = Session(:charted(2))
  expect session.call_crossing() is none and session.turns.is_empty()
}
