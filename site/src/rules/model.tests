// A plain game, written from README.md with its own numbers. The claims read theirs from the tables
// of rocks and walkers, so only a test can notice a slip in those.
import random
import ./family { Walker }
import ./forecast
import ./game { Game, Outcome }
import ./grid { Cell, all_cells, cell_at, distance }
import ./helpers { nearest_to_line }
import ./level { Level, Move }
import ./levels
import ./taking_back
import ./rocks { Rock }
import ./session { Session }
import ./throwing { Bank, Flight, Throw, all_hands }

table height(rock: Rock) -> Int {
  :boulder => 12
  :cobble  => 9
  :slab    => 6
}

table reach(rock: Rock) -> Int {
  :boulder => 4
  :cobble  => 8
  :slab    => 7
}

table stride(walker: Walker) -> Int {
  :pip   => 2
  :gran  => 3
  :mom   => 4
  :uncle => 5
}

// `numbers` has each space's height against the tide.
type Model {
  numbers: Map<Cell, Int>,
  stony: List<Cell>,
  rocks: List<(Bank, Rock)>,
  waiting: List<Walker> = [:pip, :gran, :mom, :uncle],
}

fn Model.new(level: Level) -> Model {
  var numbers =
    Map.of(all_cells(), cell => (cell, Int(level.estuary.bed[cell.row * 13 + cell.column])))
  for stone in level.estuary.stones { numbers.get_or_insert(stone.cell, 0) += height(stone.rock) }
  Model {
    numbers,
    stony: level.estuary.stones.map(stone => stone.cell),
    rocks: level.sandbank_pile.map(rock => (Bank.sandbank, rock))
      + level.shore_pile.map(rock => (Bank.shore, rock)),
  }
}

fn is_water(cell: Cell) -> Bool { 1 <= cell.column <= 11 }

fn Model.may_throw(self, bank: Bank, rock: Rock) -> Bool {
  there = Walker.all.filter(walker => @waiting.has(walker) == (bank == :sandbank))
  @rocks.has((bank, rock))
    and not @waiting.is_empty()
    and not there.is_empty()
    and not (rock == :boulder and there == [:pip])
}

fn Model.flight(self, throw: Throw) -> Flight {
  start = cell_at(if throw.from == :sandbank { 0 } else { 12 }, 3)
  flown = min(distance(start, throw.aim), reach(throw.rock))
  lands = nearest_to_line(start, throw.aim, flown) else panic("the rock didn't come down")
  var rests = lands
  if throw.rock == :slab and not @stony.has(lands) {
    for spaces in flown + 1..=flown + 3 {
      next = nearest_to_line(start, throw.aim, spaces) else break
      if not is_water(next) or @stony.has(next) { break }
      rests = next
    }
  }

  Flight { lands, rests }
}

fn Model.throw(edit self, throw: Throw) -> Flight? {
  if not @may_throw(throw.from, throw.rock) or not is_water(throw.aim) { return none }
  flight = @flight(throw)
  _ = @rocks.remove(try @rocks.find((throw.from, throw.rock)))
  @stony.push(flight.rests)
  @numbers.get_or_insert(flight.rests, 0) += height(throw.rock)
  for cell in all_cells() { @numbers.get_or_insert(cell, 0) -= 1 }
  flight
}

fn Model.can_cross(self, walker: Walker) -> Bool {
  dry = all_cells().filter(cell => not is_water(cell) or (@numbers.get(cell) else 0) > 0)
  var reached = dry.filter(cell => cell.column == 0)
  for _ in dry {
    reached = dry.filter(cell => reached.any(from => distance(from, cell) <= stride(walker)))
  }

  reached.any(cell => cell.column == 12)
}

fn Model.able(self) -> List<Walker> { @waiting.filter(walker => @can_cross(walker)) }

fn Model.outcome(self) -> Outcome {
  if @waiting.is_empty() { return :safe }
  can_throw = @rocks.any(((bank, rock)) => @may_throw(bank, rock))
  if can_throw or not @able().is_empty() { :undecided } else { :stranded }
}

fn play_in_both(edit game: Game, edit model: Model, move: Move) {
  able = model.able()
  match move {
    :throw(throw) => {
      preview = forecast.of(game, throw)
      flight = model.throw(throw)
      expect (some(game.throw(throw)) catch _ { none }) == flight and preview?.flight == flight
      if preview is some(told) {
        able_after = model.able()
        expect told.clearance == model.numbers.get(told.flight.rests)
        expect told.helped == able_after.filter(walker => not able.has(walker))
        expect told.cut_off == able.filter(walker => not able_after.has(walker))
      }
    }
    :call => {
      expect game.call_crossing().walkers == able
      model.waiting.retain(walker => not able.has(walker))
    }
  }

  expect all_cells().all(cell => model.numbers.get(cell) == game.estuary.clearance(cell))
  expect game.walkers_on(:sandbank) == model.waiting and game.outcome() == model.outcome()
  for bank in Bank.all {
    expect game.pile(bank)
      == model.rocks.filter(((from, _)) => from == bank).map(((_, rock)) => rock)
  }
}

type Moves = List<Move> where it.size <= 12

// It starts some way into a solution, since random throws seldom get anyone across.
test "a game agrees with the plain one" (chosen: u8, followed: u8, moves: Moves) {
  level = levels.all[Int(chosen) % 9]
  var game = level.start(), model = Model(level)
  opening = level.solution[..Int(followed) % (level.solution.size + 1)].list()
  for move in opening + moves + [Move.call] { play_in_both(edit game, edit model, move) }
}

test "every throw on the old causeway flies as the plain game says" {
  level = levels.all[6]
  model = Model(level)
  (from, rock) = (each(Bank.all), each(Rock.all))
  for aim in all_cells().filter(is_water) {
    throw = Throw { from, rock, aim }
    expect throwing.fly(level.estuary, throw) == model.flight(throw)
  }
}

// It's none if a throw is refused, or a call takes nobody.
fn Model.after(level: Level, moves: [Move]) -> Model? {
  var model = Model(level)
  for move in moves {
    match move {
      :throw(throw) => _ = try model.throw(throw)
      :call => {
        able = model.able()
        if able.is_empty() { return none }
        model.waiting.retain(walker => not able.has(walker))
      }
    }
  }

  model
}

// The moves that are left once a space's top stone has been taken back. It's none if it must stay.
fn moves_without(level: Level, moves: [Move], now: Model, cell: Cell) -> List<Move>? {
  top = try now.stony.find_last_where(other => other == cell)
  throws = List.filled_by(moves.size, at => at).filter(at => moves[at] != :call)
  at = try throws.get(top - level.estuary.stones.size)
  left = moves[..at].list() + moves[at + 1..]
  then = try Model.after(level, left)
  is_same =
    then.stony == now.stony[..top].list() + now.stony[top + 1..] and then.waiting == now.waiting
  if is_same { left } else { none }
}

// The moves are the solution's, among calls and throws near the middle, so that they interfere.
test "a stone is taken back just when the plain game can do without its throw" (seed: u32) {
  set_time_limit(120s)
  var rng = random.new(seed), session = Session(:charted(1 + rng.below(9)))
  level = copy session.level
  for planned in level.solution {
    hand = all_hands[rng.below(6)]
    aim = cell_at(2 + rng.below(9), 2 + rng.below(3))
    if rng.below(2) == 0 {
      _ = session.throw(Throw { from: hand.bank, rock: hand.rock, aim })
    }

    session.finish_move()
    if planned is :throw(throw) and rng.below(3) > 0 { _ = session.throw(throw) }
    session.finish_move()
    if rng.below(3) == 0 { _ = session.call_crossing() }
    session.finish_move()
  }

  now = Model.after(level, session.moves()) else panic("the plain game refused a move")
  for cell in now.stony + [cell_at(1, 0)] {
    left = if now.outcome() == :undecided {
      moves_without(level, session.moves(), now, cell)
    } else {
      none
    }

    var tried = copy session
    taken = taking_back.take_back(edit tried, cell) catch _ { none }
    expect (taken is none) == (left is none)
    expect tried == if left is some(moves) { Session.resume(session.place, moves) } else { session }
  }
}
