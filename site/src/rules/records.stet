// The player's best results, which the browser keeps.
import json { Json }

// The fewest throws that each estuary has been crossed in, by its name in the address.
pub data Records { best: Map<Text, Int> = Map() }
Records is Json

pub fn Records.add(edit self, estuary: Str, throws: Int) {
  claim @best.get(estuary) == min(throws, (old @best).get(estuary) else throws)
  claim every other, fewest in old @best { other == estuary or @best.get(other) == fewest }

  @best[estuary] = min(throws, @best.get(estuary) else throws)
}

pub fn stars(throws: Int, par: Int) -> Int {
  if throws <= par { 3 } else if throws - 1 == par { 2 } else { 1 }
}
