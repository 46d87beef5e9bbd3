// Finds a way to win in the fewest throws. There are up to 460 throws to choose from at each move,
// so it doesn't play forward. For each number of throws in turn, it works out where the rocks would
// have to end up:
//
// 1. Wherever Pip can cross, so can the others. So it lays a line of footholds for Pip that would
//    outlast that many throws, with no rock that the line could do without.
// 2. It looks for an order in which those rocks can be thrown.
// 3. If there's none, it adds a spare rock wherever one might mend that, and looks again.
//
// Every win has such a line among its rocks, so none is missed.
import ./family { Walker }
import ./grid { all_cells }
import ./landing { approaches }
import ./level { Move }
import ./ordering { Placing, Survey, moves_for }
import ./position { Position }
import ./spaces { Spaces, nowhere, sandbank, shore }
import ./throwing { Hand, all_hands }

const stride = Walker.pip.stride

// The moves leave out the last call. It's none if the game can't be won.
export fn shortest_win(position: Position) -> List<Move>? {
  survey = Survey.of(position)
  loads = loads_in(position.rocks, survey)
  for throws in 0..survey.dry_after.size {
    dry = survey.dry_after[throws]
    search = Search { survey, loads, dry, leads: leads_for(survey, loads, throws) }
    for at, load in loads {
      if load.hands.size != throws { continue }
      if search.lay_line([], at, nowhere, sandbank.steps(dry, stride)) is some(moves) {
        return moves
      }
    }
  }

  none
}

// Some of the rocks that are left, and the spaces where all of them might be brought to rest.
// `parts` has the number of each load that can be taken from this one, beginning with the empty
// one.
data Load { hands: List<Hand>, range: Spaces, parts: List<Int> }

// Every choice of the rocks that are left. They're numbered like an odometer with a wheel for each
// kind, so taking one of its `parts` from a load leaves the load that's numbered by the difference.
fn loads_in(rocks: [Hand], survey: Survey) -> List<Load> {
  var loads: List<Load> = [Load { hands: [], range: Spaces.of(all_cells()), parts: [0] }]
  for hand in all_hands {
    if survey.party != :together and not survey.party.can_throw(hand) { continue }
    range = Spaces.of(
      all_cells().filter(cell => approaches(hand, cell).any(way => way.is_clear_of(survey.stones)))
    )
    wheel = loads.size
    for at in 0..wheel * rocks.count(other => other == hand) {
      smaller = loads[at]
      fullest = loads[at % wheel].parts.map(part => part + wheel * (at / wheel + 1))
      loads.push(Load {
        hands: smaller.hands + [hand],
        range: smaller.range.among(range),
        parts: smaller.parts + fullest,
      })
    }
  }

  loads
}

// A foothold can be made by stacking this load on any of these spaces.
data Lead { stack: Int, spaces: Spaces }

// For each load, the footholds that some of it could make, from which the rest might get Pip
// ashore. This overlooks the order of throws, so it may offer too many, but never too few.
fn leads_for(survey: Survey, loads: [Load], throws: Int) -> List<List<Lead>> {
  raised = loads.map(load => raised_by(survey, load, throws))
  var leads = List<List<Lead>>(), hopeful = List<Spaces>()
  for at, load in loads {
    var found = List<Lead>(), ahead = shore
    for stack in load.parts[1..] {
      spaces = raised[stack].among(hopeful[at - stack])
      if spaces.is_empty() { continue }
      found.push(Lead { stack, spaces })
      ahead = ahead.plus(spaces)
    }

    leads.push(found)
    hopeful.push(ahead.steps(survey.dry_after[throws], stride))
  }

  leads
}

// The spaces that this stack would keep dry, and that would go under without any one of its rocks.
fn raised_by(survey: Survey, stack: Load, throws: Int) -> Spaces {
  heights = stack.hands.map(hand => hand.rock.height)
  lowest = heights.min() else return nowhere
  rise = heights.sum() - throws
  Spaces.of(
    stack.range.cells().filter(cell => 0 < survey.clearances[cell.index()] + rise <= lowest)
  )
}

type Search { survey: read Survey, loads: [Load], dry: Spaces, leads: List<List<Lead>> }

// Carries a line on to the shore, using the load that's `left`. Pip can now step to `steps`, and
// could step to `earlier` without the last foothold, so building there would make that one
// needless.
fn Search.lay_line(
  self,
  plan: [Placing],
  left: Int,
  earlier: Spaces,
  steps: Spaces,
) -> List<Move>? {
  if steps.meets(shore) { return @mend(plan, left) }
  for lead in @leads[left] {
    for cell in lead.spaces.among(steps).minus(earlier).cells() {
      longer = plan.list() + @loads[lead.stack].hands.map(hand => Placing { hand, cell })
      farther = steps.plus(Spaces.just(cell).steps(@dry, stride))
      if @lay_line(longer, left - lead.stack, steps, farther) is some(moves) { return moves }
    }
  }

  none
}

// Orders a plan, with as many of the `spare` rocks as that takes.
fn Search.mend(self, plan: [Placing], spare: Int) -> List<Move>? {
  unstopped = unstopped_in(plan, @survey.stones)
  if unstopped is none and moves_for(@survey, plan, @survey.party) is some(moves) { return moves }
  if spare == 0 { return none }

  // If only the call is in the way, a rock from the sandbank might help anywhere: as a foothold for
  // longer legs, or just by raising the tide until Gran has to stay and lift the boulders.
  is_call_missing = unstopped is none
    and @survey.party == :together
    and moves_for(@survey, plan, :split) is not none
  stops = stops_for(if unstopped is some(at) { plan[at..=at] } else { plan }, @survey.stones)
  for part in @loads[spare].parts {
    [hand] = @loads[part].hands else continue
    range = @loads[part].range
    useful = if is_call_missing and hand.bank == :sandbank { range } else { range.among(stops) }
    for cell in useful.cells() {
      if @mend(plan.list() + [Placing { hand, cell }], spare - part) is some(moves) { return moves }
    }
  }

  none
}

// Finds a slab that no other rock in the plan could bring to rest where it's wanted.
fn unstopped_in(plan: [Placing], stones: Spaces) -> Int? {
  for at, placing in plan {
    if placing.hand.rock.skid == 0 { continue }
    var others = stones
    for index, other in plan {
      if index != at { others = others.plus(Spaces.just(other.cell)) }
    }

    ways = approaches(placing.hand, placing.cell)
    if not ways.any(way => way.is_clear_of(stones) and way.is_stopped_by(others)) { return at }
  }

  none
}

// The spaces where a new stone could stop one of these rocks where it's wanted.
fn stops_for(placings: [Placing], stones: Spaces) -> Spaces {
  var stops = nowhere
  for placing in placings {
    for way in approaches(placing.hand, placing.cell) {
      if way.is_clear_of(stones) { stops = stops.plus(way.stop) }
    }
  }

  stops.minus(stones)
}
