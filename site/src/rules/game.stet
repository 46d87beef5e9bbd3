// One attempt at an estuary, from low water until everyone is ashore or nothing more can be done.
import ./crossing { Crossing, can_cross }
import ./estuary { Estuary, Stone }
import ./family { Walker }
import ./grid { distance }
import ./rocks { Rock }
import ./throwing { Bank, Flight, Throw }

pub type Refusal = none_left | all_ashore | nobody_there | too_heavy | not_in_water
pub type Outcome = undecided | safe | stranded

pub type Game {
  pub readonly estuary: Estuary,
  pub readonly high_water: Int,
  sandbank_pile: List<Rock>,
  shore_pile: List<Rock>,
  ashore: List<Walker>,
}
  // The tide has risen by exactly one mark for each rock that has left a pile.
  claim @estuary.tide == @high_water - @sandbank_pile.size - @shore_pile.size

pub fn Game.new(
  take estuary: Estuary,
  take sandbank_pile: List<Rock>,
  take shore_pile: List<Rock>,
) -> Game {
  high_water = estuary.tide + sandbank_pile.size + shore_pile.size
  Game { estuary, high_water, sandbank_pile, shore_pile, ashore: [] }
}

pub fn Game.pile(self, bank: Bank) -> [Rock] {
  if bank == :sandbank { @sandbank_pile } else { @shore_pile }
}

pub fn Game.bank_of(self, walker: Walker) -> Bank {
  if @ashore.has(walker) { :shore } else { :sandbank }
}

pub fn Game.walkers_on(self, bank: Bank) -> List<Walker> {
  claim every walker: Walker {
    result.has(walker) == (@ashore.has(walker) == (bank == :shore))
  }

  Walker.all.filter(walker => @bank_of(walker) == bank)
}

// The biggest walker on a bank does its throwing.
pub fn Game.thrower(self, bank: Bank) -> Walker? { @walkers_on(bank).last() }

// Why this rock can't be thrown from this bank. It's none if it can.
pub fn Game.obstacle(self, bank: Bank, rock: Rock) -> Refusal? {
  claim if result is none { @pile(bank).has(rock) }

  if not @pile(bank).has(rock) { return :none_left }
  if @walkers_on(:sandbank).is_empty() { return :all_ashore }
  thrower = @thrower(bank) else return :nobody_there
  if rock.is_heavy and not thrower.is_grown { :too_heavy } else { none }
}

pub fn Game.throw(edit self, throw: Throw) -> Flight {
  claim if fails { identical(self, old self) }
  claim if succeeds {
    @estuary.tide == old @estuary.tide + 1
      and @estuary.stones == old @estuary.stones + [Stone { cell: result.rests, rock: throw.rock }]
      and @ashore == old @ashore
  }

  claim if (old self).obstacle(throw.from, throw.rock) is none and is_at_water_in_reach(throw) {
    succeeds
  }

  if @obstacle(throw.from, throw.rock) is some(refusal) { fail refusal }
  flight = throwing.fly(@estuary, throw) else fail Refusal.not_in_water
  edit pile = if throw.from == :sandbank { @sandbank_pile } else { @shore_pile }
  _ = pile.remove(pile.find(throw.rock) else never)
  @estuary.receive(Stone { cell: flight.rests, rock: throw.rock })
  flight
}

spec fn is_at_water_in_reach(throw: Throw) -> Bool {
  not throw.aim.is_bank() and distance(throw.from.mark(), throw.aim) <= throw.rock.reach
}

// The crossing keeps every rule on this game's stones at this game's tide, and takes just those on
// the sandbank who have a way across.
pub spec fn Game.allows(self, planned: Crossing) -> Bool {
  planned.is_safe_in(@estuary)
    and planned.shares_no_stone()
    and planned.is_fair_in(@estuary)
    and every walker: Walker {
      planned.walkers.has(walker) == (not @ashore.has(walker) and can_cross(walker, @estuary))
    }
}

// What would happen if the crossing were called now.
pub fn Game.next_crossing(self) -> Crossing {
  claim @allows(result)

  crossing.plan(@estuary, @walkers_on(:sandbank))
}

// Everyone who has a route takes it, and the rest wait for more stones.
pub fn Game.call_crossing(edit self) -> Crossing {
  claim identical(self, Game { ..old self, ashore: old @ashore + result.walkers })
  claim result == (old self).next_crossing()
  claim (old self).allows(result)

  planned = @next_crossing()
  @ashore.extend(planned.walkers)
  planned
}

pub fn Game.outcome(self) -> Outcome {
  claim (result == :safe) == every walker: Walker { @ashore.has(walker) }

  if @walkers_on(:sandbank).is_empty() { return :safe }
  can_throw = Bank.all.any(bank => Rock.all.any(rock => @obstacle(bank, rock) is none))
  if can_throw or not @next_crossing().walkers.is_empty() { :undecided } else { :stranded }
}
