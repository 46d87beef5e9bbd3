import ./grid { Column, cell_at }
import ./helpers { with_middle_row }

fn at(from: Bank, rock: Rock, column: Column) -> Throw {
  Throw { from, rock, aim: cell_at(column, 3) }
}

test "a throw uses up a rock and raises the tide, and a refused one does neither" {
  var game = Game(with_middle_row("3 3 3 3 3 3 3 3 3 3 3"), [:slab, :cobble, :slab], [:boulder])
  _ = game.throw(at(:sandbank, :slab, 2))
  expect game.pile(:sandbank) == [:cobble, :slab] and game.estuary.tide == 1

  expect game.throw(at(:sandbank, :boulder, 2)) fails Refusal.none_left
  expect game.throw(at(:shore, :boulder, 9)) fails Refusal.nobody_there
  expect game.throw(at(:sandbank, :cobble, 12)) fails Refusal.not_in_water
  expect game.pile(:sandbank) == [:cobble, :slab] and game.estuary.tide == 1
}

test "those who cross can throw from the shore, but Pip can't lift a boulder alone" {
  var game = Game(with_middle_row("9 +5 9 +5 9 +5 9 +5 9 3 9"), [:boulder], [:cobble])
  expect game.call_crossing().walkers == [:mom, :uncle]
  expect game.thrower(:sandbank) == :gran and game.thrower(:shore) == :uncle

  game = Game(with_middle_row("9 +5 9 +5 9 +5 9 +5 +5 3 9"), [:boulder], [:cobble])
  expect game.call_crossing().walkers == [:gran, :mom, :uncle]
  expect game.throw(at(:sandbank, :boulder, 2)) fails Refusal.too_heavy
  _ = game.throw(at(:shore, :cobble, 10))
  expect game.outcome() == :undecided
  expect game.call_crossing().walkers == [:pip]
  expect game.outcome() == :safe
}

test "nobody is stranded while someone can still cross or throw" {
  var game = Game(with_middle_row("9 9 9 3 9 9 9 +5 9 9 9"), [:cobble], [])
  expect game.outcome() == :undecided
  _ = game.throw(at(:sandbank, :cobble, 4))
  expect game.outcome() == :undecided
  _ = game.call_crossing()
  expect game.outcome() == :stranded
}

test "rocks that nobody can get to don't keep a game going" {
  expect Game(with_middle_row("9 9 9 9 9 9 9 9 9 9 9"), [], [:cobble]).outcome() == :stranded
}
