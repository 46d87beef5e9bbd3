import random { Rng }
import ./estuary { Estuary, Height, Stone }
import ./game { Game }
import ./grid { Cell, cell_at, distance }
import ./helpers { with_middle_row }
import ./level { near }
import ./levels
import ./rocks { Rock }
import ./throwing { Throw }
import ./wild

fn fewest(game: Game) -> Int? {
  shortest_win(Position.of(game))?.count(move => move is :throw(_))
}

expect levels.all.map(level => fewest(level.start())) == levels.all.map(level => some(level.par()))
expect wild.level(2).par() == 7 and fewest(wild.level(2).start()) == 5

test "any wild estuary can be won in par or better" (seed: u32) {
  made = wild.level(seed)
  expect fewest(made.start()) is some(throws) and throws <= made.par()
}

fn make(edit game: Game, move: Move) {
  match move {
    :throw(throw) => _ = game.throw(throw)
    :call => expect not game.call_crossing().walkers.is_empty()
  }
}

// Each different game that a throw can lead to, by the real rules.
fn after_each_throw(game: Game) -> List<Game> {
  var games = List<Game>(), seen = Set<(Hand, Cell)>()
  for hand in all_hands.filter(hand => game.obstacle(hand.bank, hand.rock) is none) {
    for aim in all_cells().filter(cell => not cell.is_bank()) {
      var after = copy game
      rests = after.throw(Throw { from: hand.bank, rock: hand.rock, aim }).rests
      if not seen.has((hand, rests)) { games.push(after) }
      seen.add((hand, rests))
    }
  }

  games
}

// If the solver ever misses a win, there's a game where it does and yet finds the rest of that win
// after one more move. So looking one move ahead is enough to catch it, however long the win is.
fn expect_no_better_move(game: Game) {
  var called = copy game
  var counts = after_each_throw(game).filter_map(after => fewest(after).map(throws => throws + 1))
  if not called.call_crossing().walkers.is_empty() {
    if called.outcome() == :safe {
      counts.push(0)
    } else if fewest(called) is some(throws) {
      counts.push(throws)
    }
  }

  expect fewest(game) == counts.min()
}

fn expect_exact(start: Game) {
  expect_no_better_move(start)
  var game = copy start
  for move in shortest_win(Position.of(start)) else return { make(edit game, move) }
  make(edit game, :call)
  expect game.outcome() == :safe
}

// Wanders among the games that can be won, and ends with one that can't.
fn expect_exact_throughout(take game: Game, edit rng: Rng) {
  while game.outcome() != :safe {
    expect_exact(game)
    if fewest(game) is none { return }
    if rng.chance(0.3) and not game.call_crossing().walkers.is_empty() { continue }
    all = after_each_throw(game)
    hopeful = all.filter(after => fewest(after) is not none)
    choices = if hopeful.is_empty() or rng.chance(0.15) { all } else { hopeful }
    if choices.is_empty() { return }
    game = copy choices[rng.below(choices.size)]
  }
}

test "in the real estuaries, the moves win, and no other move does better" {
  set_time_limit(120s)
  at = each(0..14)
  var rng = random.new(at)
  expect_exact_throughout((levels.all.get(at) else wild.level(at)).start(), edit rng)
}

// It's deep but for one broken line of shoals, which the tide soon covers, and it has many slabs.
// So its wins are few, and need odd tricks.
fn awkward_game(edit rng: Rng) -> Game {
  var bed = List.filled(91, Height(-9)), stones = List<Stone>(), here = cell_at(0, rng.below(7))
  while here.column < 10 {
    ahead = all_cells().filter(cell => cell.column > here.column and distance(here, cell) <= 2)
    here = ahead[rng.below(ahead.size)]
    bed[here.index()] = if rng.chance(0.4) { 9 } else { rng.between(-5, 4) }
    if rng.chance(0.1) { stones.push(Stone { cell: here, rock: :slab }) }
  }

  rocks = [Rock.boulder, :boulder, :cobble, :slab, :slab, :slab]
  near = List.filled_by(rng.between(1, 5), _ => rocks[rng.below(rocks.size)])
  far = List.filled_by(rng.below(4), _ => rocks[rng.below(rocks.size)])
  Game(Estuary.at_low_water(bed, stones), near, far)
}

test "in awkward estuaries, the moves win, and no other move does better" (seed: u32) {
  set_time_limit(120s)
  var rng = random.new(seed)
  for _ in 0..10 {
    game = awkward_game(edit rng)
    expect_exact_throughout(game, edit rng)
  }
}

test "a win may need a rock that only stops a slab" {
  var game = wild.level(491_522).start()
  make(edit game, near(:slab, 7, 1))
  expect fewest(game) == 6
  expect_exact(game)
}

test "a win may need a rock that only gets someone to the shore's pile" {
  var game = wild.level(993_411).start()
  make(edit game, near(:cobble, 4, 1))
  expect fewest(game) == 5
  expect_exact(game)
}

// Gran can cross at tide 0, or at tide 1 if either of Pip's boulders is down. At tide 2 nobody can.
test "a win may need a rock that only raises the tide, so that Gran stays to lift the boulders" {
  estuary = with_middle_row("+2 5 +1 5 +2 +9 9 5 +2 5 9")
  expect fewest(Game(estuary, [:boulder, :boulder], [:boulder, :boulder])) is none
  game = Game(estuary, [:boulder, :boulder, :boulder], [:boulder, :boulder])
  expect fewest(game) == 5
  expect_exact(game)
}

test "sand that the last throw would leave awash needs a rock of its own" {
  estuary = with_middle_row("9 +3 9 +2 9 4 9 4 9 +9 9")
  expect fewest(Game(estuary, List.filled(3, Rock.cobble), [])) is none
  expect fewest(Game(estuary, List.filled(4, Rock.cobble), [])) == 4
}
