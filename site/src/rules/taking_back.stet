// Taking back one stone. The moves since its throw are made again without it, so the game is always
// one that could have been played, and Undo and a kept game need to know nothing of this.
import ./estuary { Stone }
import ./family { Walker }
import ./game { Game }
import ./grid { Cell }
import ./rocks { Rock }
import ./session { Session, Turn, game_after }
import ./throwing { Bank, Throw }

// `needed` has those who couldn't have crossed when they did without the stone, and `held_back`
// those who would have crossed at a call that its mark of the tide kept them from.
pub type Objection =
  | no_stone
  | not_thrown
  | stopped_slab
  | needed(List<Walker>)
  | held_back(List<Walker>)

pub fn is_offered(session: Session) -> Bool {
  not session.is_busy and session.latest.outcome() == :undecided
}

// Takes back the top stone in a space, and gives the throw that had put it there. It's none, and
// nothing changes, while a move plays out or once the game is decided.
pub fn take_back(edit session: Session, cell: Cell) -> Throw? {
  spec before = old session.latest
  claim (succeeds and result is none) == (old session.is_busy or before.outcome() != :undecided)
  claim if fails or result is none { identical(session, old session) }
  claim session.place == old session.place and session.is_helped == old session.is_helped
  claim session.is_busy == old session.is_busy

  // Nobody changes banks, and no rock is lost or gained.
  claim has_same_banks(before, session.latest)
  claim if succeeds and result is some(throw) { has_returned(throw, before, session.latest) }

  // Just the top stone of that space has gone, and its mark of the tide.
  claim if succeeds and result is some(throw) {
    any number: Int {
      has_gone(Stone { cell, rock: throw.rock }, number, before, session.latest)
    }
  }

  // Undo and a kept game have all the other moves.
  claim if succeeds and result is some(throw) {
    any at, move in (old session).moves() {
      move == :throw(throw) and session.moves() == without((old session).moves(), at)
    }
  }

  // A stone that was thrown is never refused unless a call or a slab has come after it.
  spec turns = old session.turns
  spec is_free = any at, turn in turns {
    rests_in(turn, cell) and every later in at + 1..turns.size { is_plain_throw(turns[later]) }
  }

  claim if is_free { succeeds }

  if not is_offered(session) { return none }
  at = session.turns.find_last_where(turn => rests_in(turn, cell)) else {
    fail if session.latest.estuary.has_stone(cell) {
      Objection.not_thrown
    } else {
      Objection.no_stone
    }
  }

  :throw(told) = copy session.turns[at].event else panic("only a throw leaves a stone")

  var replay = copy session
  while replay.turns.size > at {
    invariant at <= replay.turns.size <= session.turns.size
    invariant replay.turns == session.turns[..replay.turns.size]
    invariant replay.latest == game_after(replay.turns.size, session.turns, session.latest)
    invariant replay.place == session.place and replay.is_helped == session.is_helped
    invariant not replay.is_busy

    _ = replay.undo()
  }

  spec stone = Stone { cell, rock: told.throw.rock }
  spec number = replay.latest.estuary.stones.size
  proof turn_moves_rocks(session, at)
  for later in at + 1..session.turns.size {
    spec played = game_after(later, session.turns, session.latest)

    invariant has_gone(stone, number, played, replay.latest)
    invariant has_returned(told.throw, played, replay.latest)
    invariant if is_free { has_same_banks(played, replay.latest) }
    invariant replay.moves() == without(session.moves()[..later], at)
    invariant replay.place == session.place and replay.is_helped == session.is_helped
    invariant not replay.is_busy

    proof turn_moves_rocks(session, later)
    repeat(edit replay, session.turns[later])
  }

  if who_differs(session.latest, replay.latest) is some(objection) { fail objection }
  session = replay
  told.throw
}

spec fn without<T: Copy>(items: [T], at: Int) -> [T] {
  if 0 <= at < items.size { items[..at] + items[at + 1..] } else { items }
}

// `after` is `before` without the stone with that number, which had none on top, and a mark lower.
spec fn has_gone(stone: Stone, number: Int, before: Game, after: Game) -> Bool {
  stones = before.estuary.stones
  stones.get(number) == stone
    and (every above in number + 1..stones.size { stones[above].cell != stone.cell })
    and after.estuary.stones == without(stones, number)
    and after.estuary.tide == before.estuary.tide - 1
}

spec fn has_same_banks(one: Game, other: Game) -> Bool {
  every walker: Walker { one.bank_of(walker) == other.bank_of(walker) }
}

spec fn is_plain_throw(turn: Turn) -> Bool {
  turn.event is :throw(told) and told.throw.rock.skid == 0
}

// The piles in `after` are those in `before`, with this throw's rock back on its own bank.
spec fn has_returned(throw: Throw, before: Game, after: Game) -> Bool {
  every bank: Bank {
    every rock: Rock {
      after.pile(bank).count_of(rock)
        == before.pile(bank).count_of(rock) + Int(bank == throw.from and rock == throw.rock)
    }
  }
}

// The stones, the piles and the tide change from `before` to `after` as they did in this turn.
spec fn moves_rocks_as(turn: Turn, before: Game, after: Game) -> Bool {
  match turn.event {
    :throw(told) => after.estuary.stones
        == before.estuary.stones + [Stone { cell: told.flight.rests, rock: told.throw.rock }]
      and after.estuary.tide == before.estuary.tide + 1
      and has_returned(told.throw, after, before)
    :crossing(_) => after.estuary == before.estuary
      and every bank: Bank { after.pile(bank) == before.pile(bank) }
  }
}

proof fn turn_moves_rocks(session: Session, at: Int) {
  require 0 <= at < session.turns.size
  claim moves_rocks_as(
    session.turns[at],
    session.turns[at].before,
    game_after(at + 1, session.turns, session.latest),
  )
}

fn rests_in(turn: Turn, cell: Cell) -> Bool {
  turn.event is :throw(told) and told.flight.rests == cell
}

// Makes a later move again. It fails if that can't be done, or would leave a stone somewhere else.
fn repeat(edit replay: Session, turn: Turn) {
  proved require if turn.event is :throw(told) {
    throwing.fly(turn.before.estuary, told.throw) == told.flight
  }

  claim replay.place == old replay.place and replay.is_helped == old replay.is_helped
  claim if succeeds {
    not replay.is_busy and replay.moves() == (old replay).moves() + [turn.move()]
  }

  claim if succeeds { moves_rocks_as(turn, old replay.latest, replay.latest) }
  claim if is_plain_throw(turn) and has_same_banks(turn.before, old replay.latest) {
    succeeds and has_same_banks(turn.before, replay.latest)
  }

  match turn.event {
    :throw(told) => {
      again = replay.throw(told.throw) else fail who_differs(turn.before, replay.latest)
        else panic("its rock and thrower are there")
      if again.flight.rests != told.flight.rests { fail Objection.stopped_slab }
    }
    :crossing(made) => if replay.call_crossing() is none {
      fail who_differs(turn.before, replay.latest) else Objection.needed(made.walkers)
    }
  }

  replay.finish_move()
}

// It's none if everyone is on the same bank in both games.
fn who_differs(played: Game, replayed: Game) -> Objection? {
  behind = played.walkers_on(:shore).filter(walker => replayed.bank_of(walker) == :sandbank)
  ahead = played.walkers_on(:sandbank).filter(walker => replayed.bank_of(walker) == :shore)
  if not behind.is_empty() { return :needed(behind) }
  if not ahead.is_empty() { return :held_back(ahead) }
  none
}
