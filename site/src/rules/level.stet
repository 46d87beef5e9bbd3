// An estuary to play, with its rocks and one known way across.
import ./estuary { Estuary }
import ./family { Walker }
import ./game { Game }
import ./grid { Cell, Column, Row, cell_at }
import ./rocks { Rock }
import ./throwing { Throw }

pub type Move = throw(Throw) | call

pub fn count_throws(moves: [Move]) -> Int { moves.count(move => move is :throw(_)) }

pub fn near(rock: Rock, column: Column, row: Row) -> Move {
  :throw(Throw { from: :sandbank, rock, aim: cell_at(column, row) })
}

pub fn far(rock: Rock, column: Column, row: Row) -> Move {
  :throw(Throw { from: :shore, rock, aim: cell_at(column, row) })
}

// It starts at low water, so the tide is also the number of throws. The solution leaves out the
// last call, which every game ends with.
pub data Level {
  title: Text,
  tip: Text,
  estuary: Estuary,
  sandbank_pile: List<Rock>,
  shore_pile: List<Rock> = [],
  solution: List<Move>,
} where estuary.tide == 0

pub fn Level.start(self) -> Game {
  claim result.estuary == @estuary and every walker: Walker { result.bank_of(walker) == :sandbank }
  claim result.pile(:sandbank) == @sandbank_pile and result.pile(:shore) == @shore_pile

  Game(@estuary, @sandbank_pile, @shore_pile)
}

// The number of throws to match or beat.
pub fn Level.par(self) -> Int { count_throws(@solution) }

// The game as it ends when the solution is played. It's none if the rules refuse one of its throws.
pub fn Level.solved(self) -> Game? {
  claim if result is some(game) { game.estuary.tide == @par() }

  played_out(@start(), @solution)
}

// The game after these moves and a last call. It's none if the rules refuse one of the throws.
pub fn played_out(start: Game, moves: [Move]) -> Game? {
  claim if result is some(game) {
    game.estuary.tide == start.estuary.tide + count_throws(moves)
  }

  var game = copy start
  for move in moves {
    match move {
      :throw(throw) => _ = game.throw(throw) catch _ { return none }
      :call => _ = game.call_crossing()
    }
  }

  _ = game.call_crossing()
  game
}
