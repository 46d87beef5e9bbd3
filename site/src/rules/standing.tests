import ./grid { all_cells, distance }
import ./level { count_throws, near }
import ./levels
import ./place { Place }
import ./throwing { Throw }

fn after(place: Place, moves: [Move]) -> Standing {
  session = Session.resume(place, moves)
  expect session.moves() == moves
  of(session)
}

test "a lost game goes back to the last that could be won, and a call counts as a move" {
  wasted = near(:cobble, 1, 0)
  expect after(:charted(1), [wasted, wasted]) is :winnable(_)
  expect after(:charted(1), [wasted, wasted, wasted]) == :lost(1)
  expect after(:charted(1), [wasted, wasted, wasted, wasted, :call]) == :lost(3)
  expect after(:charted(8), [:call]) == :lost(1)
}

test "a game gets the same way, in whatever order its stones were thrown" {
  (first, second) = (near(:cobble, 4, 3), near(:cobble, 6, 4))
  expect after(:charted(3), [first, second]) == after(:charted(3), [second, first])
}

// Asks afresh before each move, as a player does.
fn expect_countdown(place: Place) {
  var moves = List<Move>(), promised: Int? = none
  loop {
    :winnable(way) = after(place, moves) else panic("a hint led to a lost game")
    total = count_throws(moves) + count_throws(way)
    expect total == (promised else total)
    expect way.is_empty() == (count_throws(way) == 0)
    promised = total
    moves.push(way.first() else return)
  }
}

test "following the hints wins a charted estuary in just the throws that were promised" {
  expect_countdown(:charted(each(1..=9)))
}

test "and so it does in a wild one" (seed: u32) { expect_countdown(:wild(seed)) }

test "of 246 ways to aim a charted solution's throw one space off, 146 lose without saying so" {
  var slips = List<Session>()
  for number, level in levels.all {
    for at, move in level.solution {
      :throw(throw) = move else continue
      for aim in all_cells().filter(cell => distance(cell, throw.aim) == 1 and not cell.is_bank()) {
        slip = Move.throw(Throw { ..throw, aim })
        slips.push(Session.resume(:charted(number + 1), level.solution[..at].list() + [slip]))
      }
    }
  }

  lost = slips.filter(slip => of(slip) == :lost(1))
  expect slips.size == 246 and lost.count(slip => slip.latest.outcome() == :undecided) == 146
  expect lost.count(slip => slip.latest.outcome() == :stranded) == 5
}
