// The player's best results, which the browser keeps.
import json { Json }
import ./session { Win }

// `best` has the fewest throws that each estuary has been crossed in without help, by its name in
// the address. `helped` has those that have been crossed with it.
pub data Records { best: Map<Text, Int> = Map(), helped: List<Text> = [] }
Records is Json

pub fn Records.has_crossed(self, estuary: Str) -> Bool {
  @best.has(estuary) or @helped.has(estuary)
}

pub fn Records.add(edit self, win: Win) {
  spec won = win.place.key()
  claim if win.is_helped {
    identical(@best, old @best)
  } else {
    @best.get(won) == min(win.throws, (old @best).get(won) else win.throws)
  }

  claim every other, fewest in old @best { other == won or @best.get(other) == fewest }
  claim every other, _ in @best { other == won or (old @best).has(other) }
  claim every other: Text {
    @has_crossed(other) == (other == won or (old self).has_crossed(other))
  }

  estuary = win.place.key()
  if not win.is_helped {
    @best[estuary] = min(win.throws, @best.get(estuary) else win.throws)
  } else if not @helped.has(estuary) {
    @helped.push(estuary)
  }
}

pub const stars_with_help = 1

pub fn stars(throws: Int, par: Int) -> Int {
  // Par earns three, each throw over it costs one, and any win earns at least one.
  claim result == min(3, max(1, 3 - (throws - par)))

  if throws <= par { 3 } else if throws - 1 == par { 2 } else { 1 }
}
