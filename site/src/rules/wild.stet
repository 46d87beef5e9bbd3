// Makes up an estuary from a number. It chooses a line of footholds for Pip and the rocks for each,
// and then sinks the bed under them until they only just outlast the tide.
import random { Rng }
import ./estuary { Bed, Estuary, Stone }
import ./grid { Cell, all_cells, cell_at, columns, distance, rows }
import ./level { Level, Move }
import ./rocks { Rock }
import ./throwing { Bank, Throw }

const birds = [
  "Curlew", "Heron", "Dunlin", "Egret", "Plover", "Tern", "Avocet", "Redshank", "Godwit",
]

const waters = ["Sands", "Reach", "Flats", "Creek", "Narrows", "Haven", "Mouth", "Gut"]

// `found` already lies there, and the `thrown` rocks go on top of it.
data Foothold { cell: Cell, from: Bank, found: Rock? = none, thrown: List<Rock> = [] }

data Shoal { cell: Cell, height: Int }

// A draft is played through by the real rules, and is only given out if everyone gets across.
pub fn level(seed: Int) -> Level {
  claim result.solved() is some(game) and game.outcome() == :safe

  var rng = random.new(seed)
  title = "{birds[rng.below(birds.size)]} {waters[rng.below(waters.size)]}"
  loop {
    draft = draft_level(edit rng, title)
    if is_worth_playing(draft) { return draft }
  }
}

fn is_worth_playing(draft: Level) -> Bool {
  4 <= draft.par() <= 7
    and not draft.start().next_crossing().walkers.has(:pip)
    and draft.solved()?.outcome() == :safe
}

fn draft_level(edit rng: Rng, title: Str) -> Level {
  footholds = line_of_cells(edit rng).map(cell => foothold_at(edit rng, cell))
  last_tide = footholds.sum(foothold => foothold.thrown.size)
  beds = footholds.map(foothold => bed_under(foothold, last_tide + 1 + rng.below(2)))
  old_stones = footholds.filter_map(foothold => foothold.found.map(rock => Stone {
    cell: foothold.cell,
    rock,
  }))

  (near, far) = (throws_from(:sandbank, footholds), throws_from(:shore, footholds))
  call: List<Move> = if far.is_empty() { [] } else { [:call] }
  spare = Rock.all[rng.below(Rock.all.size)]

  Level {
    title,
    tip: "Nobody has charted this one. There's a way across in par, and there may be a better one.",
    estuary: Estuary.at_low_water(shape_bed(edit rng, beds), old_stones),
    sandbank_pile: near.map(throw => throw.rock) + [spare],
    shore_pile: far.map(throw => throw.rock),
    solution: near.map(throw => Move.throw(throw)) + call + far.map(throw => Move.throw(throw)),
  }
}

// Each cell is two spaces on from the last, and the final one is within two of the shore.
fn line_of_cells(edit rng: Rng) -> List<Cell> {
  var here = cell_at(0, rng.below(rows)), line = List<Cell>()
  while here.column < columns - 3 {
    across = if rng.chance(0.25) { 1 } else { 2 }
    ahead =
      all_cells().filter(cell => cell.column == here.column + across and distance(here, cell) == 2)
    here = ahead[rng.below(ahead.size)]
    line.push(here)
  }

  line
}

fn foothold_at(edit rng: Rng, cell: Cell) -> Foothold {
  from: Bank = if distance(Bank.sandbank.mark(), cell) <= Rock.cobble.reach {
    :sandbank
  } else {
    :shore
  }

  choices = [
    Foothold { cell, from, thrown: [:boulder] },
    Foothold { cell, from, thrown: [:boulder] },
    Foothold { cell, from, thrown: [:cobble] },
    Foothold { cell, from, thrown: [:cobble] },
    Foothold { cell, from, thrown: [:cobble, :slab] },
    Foothold { cell, from, found: :slab, thrown: [:slab] },
    Foothold { cell, from, found: :slab, thrown: [:cobble] },
    Foothold { cell, from, found: :boulder },
  ].filter(choice => choice.thrown.all(rock => distance(from.mark(), cell) <= rock.reach))
  choices[rng.below(choices.size)]
}

fn bed_under(foothold: Foothold, top: Int) -> Shoal {
  rocks = (foothold.found?.height else 0) + foothold.thrown.sum(rock => rock.height)
  Shoal { cell: foothold.cell, height: top - rocks }
}

fn throws_from(bank: Bank, footholds: [Foothold]) -> List<Throw> {
  footholds
    .filter(foothold => foothold.from == bank)
    .flat_map(foothold => foothold.thrown.map(rock => Throw {
      from: bank,
      rock,
      aim: foothold.cell,
    }))
}

// The bed slopes away from the footholds, and from a few shoals that are there to mislead.
fn shape_bed(edit rng: Rng, beds: [Shoal]) -> Bed {
  var shoals = List<Shoal>()
  shoals.extend(beds)
  for _ in 0..4 {
    shoals.push(Shoal {
      cell: cell_at(rng.between(1, columns - 2), rng.below(rows)),
      height: rng.between(-1, 3),
    })
  }

  all_cells().map(cell => {
    slope = shoals.map(shoal => shoal.height - 3 * distance(shoal.cell, cell) / 2).max()
      else panic("there are shoals")

    // The ground beside a foothold is no higher than its own, so that there's no easy way round it.
    limit = beds.map(bed => bed.height + 2 * max(0, distance(bed.cell, cell) - 1)).min()
      else panic("there are footholds")
    exact = beds.first_where(bed => bed.cell == cell)?.height
    (exact else min(slope, limit)).clamp(-9, 9)
  })
}
