// The player's best results, which the browser keeps.
import json { Json }

// The fewest throws that each estuary has been crossed in, by its name in the address.
pub data Records { best: Map<Text, Int> = Map() }
Records is Json

pub fn Records.add(edit self, estuary: Str, throws: Int) {
  claim @best.get(estuary) == min(throws, (old @best).get(estuary) else throws)
  claim every other, fewest in old @best { other == estuary or @best.get(other) == fewest }
  claim every other, _ in @best { other == estuary or (old @best).has(other) }

  @best[estuary] = min(throws, @best.get(estuary) else throws)
}

pub fn stars(throws: Int, par: Int) -> Int {
  // Par earns three, each throw over it costs one, and any win earns at least one.
  claim result == min(3, max(1, 3 - (throws - par)))

  if throws <= par { 3 } else if throws - 1 == par { 2 } else { 1 }
}
