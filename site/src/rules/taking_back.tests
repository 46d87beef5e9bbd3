import ./grid { Column, Row, cell_at }
import ./level { Move, far, near }

fn played(number: Int, moves: [Move]) -> Session {
  session = Session.resume(:charted(number), moves)
  expect session.moves() == moves
  session
}

fn objection(session: Session, column: Column, row: Row) -> Objection? {
  var tried = copy session
  _ = take_back(edit tried, cell_at(column, row)) catch refusal {
    expect tried == session
    return refusal
  }

  none
}

test "an early stone goes as if it had never been thrown, and help stays" {
  (first, last) = (near(:boulder, 2, 2), near(:cobble, 6, 2))
  var session = played(2, [first, near(:boulder, 3, 5), last]), expected = played(2, [first, last])
  session.accept_help()
  expected.accept_help()
  expect take_back(edit session, cell_at(3, 5))?.rock == :boulder
  expect session == expected
}

test "a stack goes from the top, down to the stone that lay there at the start" {
  var session = played(4, [near(:cobble, 8, 2), near(:slab, 8, 3), near(:cobble, 8, 2)])
  expect take_back(edit session, cell_at(8, 2)) is not none
  expect session == played(4, [near(:cobble, 8, 2), near(:slab, 8, 3)])
  expect take_back(edit session, cell_at(8, 2)) is not none
  expect objection(session, 8, 2) == :not_thrown and objection(session, 5, 0) == :no_stone
}

test "a stone that stopped a slab stays until the slab has gone" {
  var session = played(3, [near(:cobble, 6, 3), near(:slab, 4, 3)])
  expect objection(session, 6, 3) == :stopped_slab
  expect take_back(edit session, session.latest.estuary.stones[1].cell)?.rock == :slab
  expect objection(session, 6, 3) is none

  // This slab had skidded its full length anyway.
  expect objection(played(3, [near(:cobble, 6, 3), near(:slab, 2, 3)]), 6, 3) is none
}

test "a stone stays if someone needed it to cross, and not if they only stepped on it" {
  crossed: List<Move> = [near(:boulder, 4, 2), :call]
  expect objection(played(5, crossed), 4, 2) == :needed([:mom, :uncle])
  expect objection(played(5, crossed + [far(:boulder, 10, 3)]), 4, 2) == :needed([:mom, :uncle])

  stepped = played(1, [near(:cobble, 5, 4), :call])
  expect stepped.turns[1].event is :crossing(made)
    and made.routes.any(route => route.has(cell_at(5, 4)))
  expect objection(stepped, 5, 4) is none
}

test "a stone stays if its mark of the tide kept someone from a call" {
  waited: List<Move> = [near(:boulder, 4, 4), :call]
  expect objection(played(8, waited), 4, 4) == :held_back([:gran, :mom])

  // They've crossed since, but without that throw the second call would have taken nobody.
  expect objection(played(8, waited + [far(:boulder, 2, 4), :call]), 4, 4)
    == :held_back([:gran, :mom])
}

test "nothing is taken while a move plays out, or from a game that's won or lost" {
  var busy = played(1, [near(:cobble, 4, 3)])
  var won = played(1, [near(:cobble, 4, 3), near(:cobble, 8, 3), near(:cobble, 1, 0)])
  _ = busy.call_crossing()
  _ = won.call_crossing()
  won.finish_move()
  lost = played(1, List.filled(4, near(:cobble, 1, 0)) + [Move.call])
  for session in [busy, won, lost] {
    var tried = copy session
    for cell in [cell_at(4, 3), cell_at(1, 0), cell_at(6, 6)] {
      expect take_back(edit tried, cell) is none and tried == session
    }
  }
}
