// Given where some rocks should rest, finds the moves that put them there. Their order matters,
// since a stone can stop a slab or get in its way, and a call changes who can throw.
import ./family { Walker }
import ./grid { Cell, all_cells }
import ./landing { approaches }
import ./level { Move }
import ./position { Party, Position }
import ./spaces { Spaces }
import ./throwing { Hand, Throw }

pub data Placing { hand: Hand, cell: Cell }

// `dry_after` has the spaces that would outlast each number of throws with no more rocks on them.
pub data Survey { party: Party, stones: Spaces, clearances: List<Int>, dry_after: List<Spaces> }

pub fn Survey.of(position: Position) -> Survey {
  water = all_cells().filter(cell => not cell.is_bank())
  Survey {
    party: position.party,
    stones: Spaces.of(position.stones),
    clearances: position.clearances,
    dry_after: List.filled_by(
      position.rocks.size + 1,
      throws => Spaces.of(water.filter(cell => position.clearances[cell.index()] > throws)),
    ),
  }
}

// The footholds that there would be once just these rocks had been thrown.
pub fn Survey.footholds(self, placed: [Placing]) -> Spaces {
  var dry = @dry_after[placed.size]
  for placing in placed {
    added = placed.sum(other => if other.cell == placing.cell { other.hand.rock.height } else { 0 })
    if @clearances[placing.cell.index()] + added > placed.size {
      dry = dry.plus(Spaces.just(placing.cell))
    }
  }

  dry
}

// The moves that make all these placings and no others, with a call if the shore's pile needs one.
// It's none if they can't be made in any order.
pub fn moves_for(survey: Survey, plan: [Placing], party: Party) -> List<Move>? {
  var tried = Set<(Int, Party)>()
  finish(survey, plan, 0, survey.stones, party, edit tried)
}

// `made` has a bit for each placing that's been made.
fn finish(
  survey: Survey,
  plan: [Placing],
  made: Int,
  stones: Spaces,
  party: Party,
  edit tried: Set<(Int, Party)>,
) -> List<Move>? {
  if made == (1 << plan.size) - 1 { return [] }
  if tried.has((made, party)) { return none }
  tried.add((made, party))

  var placed = List<Placing>()
  for at, placing in plan {
    if (made & (1 << at)) != 0 {
      placed.push(placing)
    } else if party.can_throw(placing.hand) {
      (hand, cell) = (placing.hand, placing.cell)
      way = approaches(hand, cell).first_where(approach => approach.works_among(stones))
        else continue
      more = stones.plus(Spaces.just(cell))
      rest = finish(survey, plan, made | (1 << at), more, party, edit tried) else continue
      return [Move.throw(Throw { from: hand.bank, rock: hand.rock, aim: way.aim })] + rest
    }
  }

  if party != :together { return none }
  dry = survey.footholds(placed)
  if not dry.lead_across(Walker.uncle.stride) { return none }
  left: Party = if dry.lead_across(Walker.gran.stride) { :pip_alone } else { :split }
  [Move.call] + try finish(survey, plan, made, stones, left, edit tried)
}
