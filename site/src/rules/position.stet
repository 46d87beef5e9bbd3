// All that the solver needs to know of a game, as plain data that can be copied into Wasm.
import ./game { Game }
import ./grid { Cell, all_cells }
import ./throwing { Bank, Hand }

// Longer legs always cross first, so this is all that a call can change for the throwers.
pub type Party = together | split | pip_alone

pub fn Party.can_throw(self, hand: Hand) -> Bool {
  match hand.bank {
    :sandbank => not (self == :pip_alone and hand.rock.is_heavy)
    :shore => self != :together
  }
}

pub data Position { party: Party, stones: List<Cell>, clearances: List<Int>, rocks: List<Hand> }

pub fn Position.of(game: Game) -> Position {
  Position {
    party: match game.thrower(:sandbank) {
      some(:uncle) => :together
      some(:pip) => :pip_alone
      else => :split
    },
    stones: game.estuary.stones.map(stone => stone.cell),
    clearances: all_cells().map(cell => game.estuary.clearance(cell)),
    rocks: Bank.all.flat_map(bank => game.pile(bank).map(rock => Hand { bank, rock })),
  }
}
