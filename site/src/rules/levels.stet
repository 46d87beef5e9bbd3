// The nine estuaries, in the order that they're played. chart.stet says how to read their charts.
import ./chart
import ./estuary { Estuary }
import ./level { Level, far, near }

pub const all: List<Level> = [
  first_stones,
  heavy_going,
  skimming,
  the_deep_channel,
  the_far_pile,
  fools_sand,
  the_old_causeway,
  who_lifts_the_boulder,
  spring_tide,
]

fn charted(text: Str) -> Estuary { chart.read(text) else panic("a level's chart is misspelled") }

const first_stones = Level {
  title: "First Stones",
  tip: "Mom and Uncle can stride over the sand, but Gran and Pip need stones. Throw a cobble into each channel, and then call the crossing.",
  estuary: charted("""
    2  3  4  5  5  4  5  5  4  2  1
    1  1  3  4  3  2  3  4  3  1  0
    +2 +2 1  3  1  +1 1  3  1  +2 +3
    +4 +5 1  2  1  +5 1  2  1  +5 +4
    +1 +2 2  3  3  +1 3  3  2  +2 +1
    1  2  4  4  4  3  4  4  3  1  1
    3  4  5  6  5  5  5  5  4  3  2
    """),
  sandbank_pile: [:cobble, :cobble, :cobble, :cobble],
  solution: [near(:cobble, 4, 3), near(:cobble, 8, 3)],
}

const heavy_going = Level {
  title: "Heavy Going",
  tip: "Boulders stand tall, but they fall short. Spend them on the deep water, and keep the cobbles for the far shallows.",
  estuary: charted("""
    7  8  9  8  6  5  4  4  3  2  1
    6  7  8  7  5  3  2  2  1  +2 +3
    6  6  7  6  5  3  3  2  1  +6 +5
    5  6  7  7  6  5  5  4  3  +1 +1
    6  7  8  8  8  7  7  6  5  3  2
    7  8  9  9  9  8  8  7  6  5  3
    8  9  9  9  9  9  9  8  7  6  4
    """),
  sandbank_pile: [:boulder, :boulder, :cobble, :cobble, :cobble],
  solution: [near(:boulder, 2, 2), near(:boulder, 4, 2), near(:cobble, 6, 2), near(:cobble, 8, 2)],
}

const skimming = Level {
  title: "Skimming",
  tip: "The last gap is too far for a cobble. A slab comes down sooner, but then it skids three more spaces along the bottom.",
  estuary: charted("""
    3  4  5  6  7  8  8  8  7  6  5
    1  2  4  5  6  7  8  8  7  6  5
    +2 +1 2  4  5  6  7  7  7  6  5
    +5 +6 1  3  3  5  5  6  5  5  4
    +3 +2 1  2  2  2  3  3  2  1  2
    1  2  3  4  4  3  3  3  2  1  2
    3  4  5  6  6  5  5  4  4  3  3
    """),
  sandbank_pile: [:cobble, :cobble, :cobble, :slab, :slab],
  solution: [near(:cobble, 4, 3), near(:cobble, 6, 4), near(:cobble, 8, 4), near(:slab, 7, 4)],
}

const the_deep_channel = Level {
  title: "The Deep Channel",
  tip: "No rock is tall enough for the middle by itself. One that lands on another stands higher.",
  estuary: charted("""
    2  3  5  7  9  9  9  7  4  2  1
    1  2  4  6  9  9  9  6  2  +1 +2
    +1 0  4  7  9  9  9  4B 1  +7 +6
    +6 +7 3  7  9  9  9  7  3  +2 +3
    +3 +2 3  7  9  9  9  8  5  2  1
    1  2  5  7  9  9  9  8  6  4  2
    3  4  6  8  9  9  9  9  7  5  4
    """),
  sandbank_pile: [:boulder, :cobble, :cobble, :slab, :slab],
  solution: [near(:boulder, 4, 3), near(:cobble, 6, 3), near(:slab, 6, 3)],
}

const the_far_pile = Level {
  title: "The Far Pile",
  tip: "There are more rocks on the shore, for whoever gets there first. You can call the crossing more than once.",
  estuary: charted("""
    4  4  3  2  2  4  6  7  8  8  7
    3  2  2  1  1  2  3  +2 6  8  7
    3  2  2  1  2  2  4  4  7  7  6
    4  4  4  4  4  4  6  6  7  6  6
    5  6  6  6  6  7  7  8  8  7  6
    6  7  8  8  8  8  9  9  9  8  7
    7  8  9  9  9  9  9  9  9  9  8
    """),
  sandbank_pile: [:boulder, :cobble, :cobble],
  shore_pile: [:boulder, :boulder, :cobble],
  solution: [
    near(:boulder, 4, 2), :call, near(:cobble, 2, 2), near(:cobble, 6, 2), far(:boulder, 8, 2),
    far(:boulder, 10, 3),
  ],
}

const fools_sand = Level {
  title: "Fool's Sand",
  tip: "Every throw raises the tide by a mark. Will that inviting sand still be there when you've finished?",
  estuary: charted("""
    +1 +3 +1 +3 +1 0  3  5  7  8  6
    +2 +2 +1 +2 +2 +3 3  6  8  8  7
    1  1  2  3  3  3  6  8  9  9  7
    4  5  6  6  7  7  7  8  8  7  6
    5  6  7  7  7  7  6  5  4  3  3
    5  6  7  6  6  6  4  3  1  +1 +2
    4  6  6  7  6  5  4  4  2  +7 +6
    """),
  sandbank_pile: [:boulder, :boulder, :cobble, :cobble, :slab],
  solution: [
    near(:boulder, 2, 4), near(:boulder, 4, 3), near(:cobble, 6, 4), near(:slab, 6, 4),
    near(:cobble, 8, 5),
  ],
}

const the_old_causeway = Level {
  title: "The Old Causeway",
  tip: "Someone has built here before. A skidding slab stops against any stone, even a sunken one.",
  estuary: charted("""
    3  4  6  7  8  8  8  7  6  5  4
    3  4  6  8  9  9  8  6  6  6  5
    2  3  7S 8  8  7  5  3  6S 6  4
    2  1  5  8C 7  6  4  1  4  4B 3
    2  2  5  7  6  4  3  2  4  4  4
    3  4  6  7  6  5  5  5  4  3  3
    4  5  6  7  7  6  6  5  4  3  2
    """),
  sandbank_pile: [:cobble, :slab, :slab, :slab, :slab],
  solution: [near(:slab, 2, 3), near(:slab, 4, 3), near(:slab, 6, 3), near(:cobble, 6, 4)],
}

const who_lifts_the_boulder = Level {
  title: "Who Lifts the Boulder?",
  tip: "Everyone who can cross will go when you call, and Pip can't lift a boulder alone.",
  estuary: charted("""
    6  6  7  7  7  6  5  4  5  6  6
    5  6  6  6  5  4  2  +2 3  6  6
    6  5  +1 5  4  2  3  2  4  6  5
    5  6  4  5  4  +1 3  4  +1 5  4
    6  6  6  7  6  4  5  5  4  5  5
    6  7  8  8  7  6  7  7  6  6  6
    7  8  9  9  8  7  8  8  7  6  5
    """),
  sandbank_pile: [:boulder, :boulder, :boulder],
  shore_pile: [:boulder, :cobble, :cobble, :slab],
  solution: [
    near(:boulder, 4, 3), :call, near(:boulder, 2, 3), far(:cobble, 6, 2), far(:cobble, 8, 2),
    far(:boulder, 10, 3),
  ],
}

const spring_tide = Level {
  title: "Spring Tide",
  tip: "This is the highest tide of the year, and you may need every rock.",
  estuary: charted("""
    6  7  8  9  9  8  7  6  5  6  6
    5  6  7  8  9  9  7  5  3  4  5
    4  5  6  8  9  9  7  4  +1 5  6
    5  6  6  8  9  9  +2 6  6  7  7
    6  7  5  5  7  8S 6  8  8  8  8
    6  6  3  +1 5  8  9  9  9  8  8
    7  7  5  4  6  8  9  9  9  9  8
    """),
  sandbank_pile: [:boulder, :boulder, :cobble, :slab, :slab],
  shore_pile: [:boulder, :cobble, :cobble, :slab],
  solution: [
    :call, near(:boulder, 2, 4), near(:boulder, 4, 5), near(:slab, 2, 4), far(:slab, 6, 4),
    near(:slab, 6, 4), near(:cobble, 8, 3), far(:boulder, 8, 3), far(:cobble, 10, 3),
    far(:cobble, 10, 3),
  ],
}
