// All that the page knows of its game: which estuary is open, the moves that stand, and whether the
// last of them is still being played out. A handler can only change it by the methods here.
import ./crossing { Crossing }
import ./family { Walker }
import ./forecast { Forecast }
import ./game { Game }
import ./level { Level, Move }
import ./place { Place }
import ./throwing { Throw }

pub type Event = throw(Forecast) | crossing(Crossing)
pub data Turn { before: Game, event: Event }

pub fn Turn.move(self) -> Move {
  match @event {
    :throw(told) => :throw(told.throw)
    :crossing(_) => :call
  }
}

pub type Session {
  pub readonly place: Place,
  pub readonly level: Level,
  pub readonly turns: List<Turn>,
  pub readonly latest: Game,
  pub readonly is_busy: Bool,
  pub readonly is_helped: Bool,
}
  // The tide is at one mark for each throw that stands, and so is any that Undo could bring back.
  claim @latest.estuary.tide == throws_in(@turns)
  claim every at, turn in @turns { turn.before.estuary.tide == throws_in(@turns[..at]) }
  // The game has come from this estuary's start by those moves, and each of them kept the rules.
  claim @level == @place.level()
  claim game_after(0, @turns, @latest) == @level.start()
  claim every at, turn in @turns { is_lawful(turn, game_after(at + 1, @turns, @latest)) }
  // Making any of them again would have just the same outcome.
  claim every at, turn in @turns { is_repeatable(turn, game_after(at + 1, @turns, @latest)) }
  claim not (@is_busy and @turns.is_empty())

pub spec fn throws_in(turns: [Turn]) -> Int { turns.count(turn => turn.event is :throw(_)) }

pub spec fn game_after(count: Int, turns: [Turn], latest: Game) -> Game {
  if 0 <= count < turns.size { turns[count].before } else { latest }
}

spec fn is_lawful(turn: Turn, after: Game) -> Bool {
  match turn.event {
    :throw(told) => told.comes_true(turn.before, after)
    :crossing(crossing) => turn.before.crosses_to(after, crossing)
  }
}

spec fn is_repeatable(turn: Turn, after: Game) -> Bool {
  match turn.event {
    :throw(told) => forecast.with_outcome(turn.before, told.throw) == some((told, after))
    :crossing(crossing) =>
      crossing == turn.before.next_crossing() and not crossing.walkers.is_empty()
  }
}

pub fn Session.new(place: Place) -> Session {
  claim result.place == place and result.turns.is_empty() and not result.is_helped

  level = place.level()
  Session { place, latest: level.start(), level, turns: [], is_busy: false, is_helped: false }
}

// The moves that stand, which are all that's needed to bring this game back.
pub fn Session.moves(self) -> List<Move> { @turns.map(turn => turn.move()) }

// The game after these moves, with none left to play out. It's a fresh one if the rules refuse any
// of them, or if they win.
pub fn Session.resume(place: Place, moves: [Move]) -> Session {
  claim result.place == place and not result.is_busy and result.win() is none
  claim result.turns.is_empty() or result.moves() == moves
  claim not result.is_helped
  claim every left: Session {
    if left.place == place and left.moves() == moves and left.win() is none {
      result.turns == left.turns and result.latest == left.latest
    }
  }

  var session = Session(place)
  for at, move in moves {
    invariant session.place == place and not session.is_busy and session.moves() == moves[..at]
    invariant not session.is_helped
    invariant every left: Session {
      if left.place == place and left.moves() == moves {
        session.turns == left.turns[..at]
          and session.latest == game_after(at, left.turns, left.latest)
      }
    }

    is_taken = match move {
      :throw(throw) => session.throw(throw) is not none
      :call => session.call_crossing() is not none
    }

    if not is_taken { return Session(place) }
    session.finish_move()
  }

  if session.win() is none { session } else { Session(place) }
}

// The page goes on showing the game from before a move, until the move has played out.
pub fn Session.shown(self) -> read Game {
  spec played = @turns.size - Int(@is_busy)
  claim result == game_after(played, @turns, @latest)
  claim result.estuary.tide == throws_in(@turns[..played])

  if @is_busy { @turns[@turns.size - 1].before } else { @latest }
}

// It's none, and nothing changes, if the throw is refused or a move is being played out.
pub fn Session.throw(edit self, throw: Throw) -> Forecast? {
  claim (result is not none)
    == (not old @is_busy
      and (old @latest).may_throw(throw.from, throw.rock)
      and not throw.aim.is_bank())
  claim match result {
    some(told) => told.throw == throw and @follows(old self, :throw(told))
    none => identical(self, old self)
  }

  if @is_busy { return none }
  (told, after) = try forecast.with_outcome(@latest, throw)
  @turns.push(Turn { before: replace(edit @latest, after), event: :throw(told) })
  @is_busy = true
  told
}

// It's none, and nothing changes, if nobody could cross or a move is being played out.
pub fn Session.call_crossing(edit self) -> Crossing? {
  spec planned = (old @latest).next_crossing()
  claim result == if old @is_busy or planned.walkers.is_empty() { none } else { some(planned) }
  claim match result {
    some(crossing) => @follows(old self, :crossing(crossing))
    none => identical(self, old self)
  }

  if @is_busy { return none }
  var after = copy @latest
  crossing = after.call_crossing()
  if crossing.walkers.is_empty() { return none }
  @turns.push(Turn { before: replace(edit @latest, after), event: :crossing(crossing) })
  @is_busy = true
  crossing
}

// This is `earlier` with one more move, which has begun to play out.
pub spec fn Session.follows(self, earlier: Session, event: Event) -> Bool {
  @place == earlier.place
    and @is_busy
    and @is_helped == earlier.is_helped
    and @turns == earlier.turns + [Turn { before: earlier.latest, event }]
}

pub fn Session.finish_move(edit self) {
  claim identical(self, Session { ..old self, is_busy: false })

  @is_busy = false
}

// A move has been shown. Only a fresh start forgets that.
pub fn Session.accept_help(edit self) {
  claim identical(self, Session { ..old self, is_helped: true })

  @is_helped = true
}

// Undoes the last move, even in the middle of it. It's false if there was none.
pub fn Session.undo(edit self) -> Bool {
  claim result == not (old @turns).is_empty()
  claim @place == old @place and not @is_busy and @is_helped == old @is_helped
  claim if result {
    @turns == (old @turns)[..old @turns.size - 1] and @latest == (old @turns)[@turns.size].before
  } else {
    identical(self, old self)
  }

  turn = @turns.pop() else return false
  @latest = turn.before
  @is_busy = false
  true
}

pub fn Session.restart(edit self) {
  claim @place == old @place and @turns.is_empty() and not @is_helped

  @turns.clear()
  @latest = @level.start()
  @is_busy = false
  @is_helped = false
}

// Only `Session.win` can make one, so no result is recorded for a game that hasn't been won.
pub type Win { pub readonly place: Place, pub readonly throws: Int, pub readonly is_helped: Bool }

pub fn Session.win(self) -> Win? {
  claim (result is not none) == every walker: Walker { @latest.bank_of(walker) == :shore }
  claim if result is some(win) { win.place == @place and win.throws == throws_in(@turns) }
  claim if result is some(win) { win.is_helped == @is_helped }

  if not @latest.walkers_on(:sandbank).is_empty() { return none }
  Win { place: @place, throws: @latest.estuary.tide, is_helped: @is_helped }
}
