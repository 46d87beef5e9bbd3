// Throwing, worked backward: from the space where a rock should rest, to the aims that put it
// there.
import ./estuary { Estuary }
import ./grid { Cell, all_cells, along, cell_count, distance }
import ./rocks { Rock }
import ./spaces { Spaces, nowhere }
import ./throwing { Hand, Throw, all_hands }

// The aim works if there's no stone in `over`, and there is one in `stop` unless that's empty. That
// one is what a slab lands on, or runs into.
pub data Approach { aim: Cell, over: Spaces, stop: Spaces }

pub fn Approach.is_clear_of(self, stones: Spaces) -> Bool { not @over.meets(stones) }
pub fn Approach.is_stopped_by(self, stones: Spaces) -> Bool { @stop.minus(stones).is_empty() }

pub fn Approach.works_among(self, stones: Spaces) -> Bool {
  @is_clear_of(stones) and @is_stopped_by(stones)
}

// Every way that this rock can come to rest in this space. The nearest aim comes first.
pub fn approaches(hand: Hand, rests: Cell) -> [Approach] {
  by_hand[Int(hand.bank) * Rock.all.size + Int(hand.rock)][rests.index()]
}

const by_hand = all_hands.map(approaches_by_space)

fn approaches_by_space(hand: Hand) -> List<List<Approach>> {
  bare = Estuary.at_low_water(List.filled(cell_count, 0), [])
  mark = hand.bank.mark()
  var found = List.filled(cell_count, List<Approach>())
  for aim in all_cells().sorted_by(cell => distance(mark, cell)) {
    flight = throwing.fly(bare, Throw { from: hand.bank, rock: hand.rock, aim }) else continue
    var rests = flight.lands, over = nowhere
    for spaces in distance(mark, flight.lands)..distance(mark, flight.rests) {
      if over.is_empty() {
        note(edit found[rests.index()], Approach { aim, over, stop: Spaces.just(rests) })
        over = Spaces.just(rests)
      }

      next = along(mark, aim, spaces + 1) else panic("a skid keeps to its line")
      note(edit found[rests.index()], Approach { aim, over, stop: Spaces.just(next) })
      over = over.plus(Spaces.just(next))
      rests = next
    }

    note(edit found[rests.index()], Approach { aim, over, stop: nowhere })
  }

  found
}

fn note(edit known: List<Approach>, approach: Approach) {
  if not known.any(other => other.over == approach.over and other.stop == approach.stop) {
    known.push(approach)
  }
}
