// One attempt at an estuary, from low water until everyone is ashore or nothing more can be done.
import ./crossing { Crossing, can_cross }
import ./estuary { Estuary, Stone }
import ./family { Walker }
import ./rocks { Rock }
import ./throwing { Bank, Flight, Throw }

pub type Refusal = none_left | all_ashore | nobody_there | too_heavy | not_in_water
pub type Outcome = undecided | safe | stranded

pub type Game {
  pub readonly estuary: Estuary,
  pub readonly high_water: Int,
  sandbank_pile: List<Rock>,
  shore_pile: List<Rock>,
  ashore: List<Walker>,
}
  // The tide has risen by exactly one mark for each rock that has left a pile.
  claim @estuary.tide == @high_water - @sandbank_pile.size - @shore_pile.size

pub fn Game.new(
  take estuary: Estuary,
  take sandbank_pile: List<Rock>,
  take shore_pile: List<Rock>,
) -> Game {
  claim result.estuary == estuary and result.ashore.is_empty()
  claim result.pile(:sandbank) == sandbank_pile and result.pile(:shore) == shore_pile

  high_water = estuary.tide + sandbank_pile.size + shore_pile.size
  Game { estuary, high_water, sandbank_pile, shore_pile, ashore: [] }
}

pub fn Game.pile(self, bank: Bank) -> [Rock] {
  if bank == :sandbank { @sandbank_pile } else { @shore_pile }
}

pub fn Game.bank_of(self, walker: Walker) -> Bank {
  claim (result == :shore) == @ashore.has(walker)

  if @ashore.has(walker) { :shore } else { :sandbank }
}

pub fn Game.walkers_on(self, bank: Bank) -> List<Walker> {
  claim every walker: Walker { result.has(walker) == (@bank_of(walker) == bank) }

  Walker.all.filter(walker => @bank_of(walker) == bank)
}

// The biggest walker on a bank does its throwing.
pub fn Game.thrower(self, bank: Bank) -> Walker? {
  claim if result is some(thrower) { @bank_of(thrower) == bank }
  claim every walker: Walker {
    if @bank_of(walker) == bank { result is some(thrower) and thrower.stride >= walker.stride }
  }

  @walkers_on(bank).last()
}

// The rock is on that bank with someone who can lift it, and someone has yet to cross.
pub spec fn Game.may_throw(self, bank: Bank, rock: Rock) -> Bool {
  @pile(bank).has(rock)
    and (any walker in Walker.all {
      @bank_of(walker) == bank and (walker != :pip or rock != :boulder)
    })
    and any walker in Walker.all { @bank_of(walker) == :sandbank }
}

// Why this rock can't be thrown from this bank. It's none if it can.
pub fn Game.obstacle(self, bank: Bank, rock: Rock) -> Refusal? {
  claim (result is none) == @may_throw(bank, rock)

  if not @pile(bank).has(rock) { return :none_left }
  if @walkers_on(:sandbank).is_empty() { return :all_ashore }
  thrower = @thrower(bank) else return :nobody_there
  if rock.is_heavy and not thrower.is_grown { :too_heavy } else { none }
}

// `after` is this game with one rock moved from its pile to where its flight ends, and the tide one
// mark higher.
pub spec fn Game.leads_to(self, after: Game, throw: Throw, flight: Flight) -> Bool {
  @may_throw(throw.from, throw.rock)
    and throwing.fly(@estuary, throw) == flight
    and after.estuary.tide == @estuary.tide + 1
    and after.estuary.stones == @estuary.stones + [Stone { cell: flight.rests, rock: throw.rock }]
    and after.estuary.bed == @estuary.bed
    and after.ashore == @ashore
    and every bank: Bank {
      if bank == throw.from {
        is_permutation(after.pile(bank) + [throw.rock], @pile(bank))
      } else {
        after.pile(bank) == @pile(bank)
      }
    }
}

pub fn Game.throw(edit self, throw: Throw) -> Flight {
  claim succeeds == ((old self).may_throw(throw.from, throw.rock) and not throw.aim.is_bank())
  claim if fails { identical(self, old self) }
  claim if succeeds { (old self).leads_to(self, throw, result) }

  if @obstacle(throw.from, throw.rock) is some(refusal) { fail refusal }
  flight = throwing.fly(@estuary, throw) else fail Refusal.not_in_water
  edit pile = if throw.from == :sandbank { @sandbank_pile } else { @shore_pile }
  _ = pile.remove(pile.find(throw.rock) else never)
  @estuary.receive(Stone { cell: flight.rests, rock: throw.rock })
  flight
}

// The crossing keeps every rule on this game's stones at this game's tide, and takes just those on
// the sandbank who have a way across.
pub spec fn Game.allows(self, planned: Crossing) -> Bool {
  planned.is_safe_in(@estuary)
    and planned.shares_no_stone()
    and planned.is_fair_in(@estuary)
    and every walker: Walker {
      planned.walkers.has(walker) == (@bank_of(walker) == :sandbank and can_cross(walker, @estuary))
    }
}

// What would happen if the crossing were called now.
pub fn Game.next_crossing(self) -> Crossing {
  claim @allows(result)

  crossing.plan(@estuary, @walkers_on(:sandbank))
}

// `after` is this game once a crossing that it allows has been made.
pub spec fn Game.crosses_to(self, after: Game, made: Crossing) -> Bool {
  @allows(made)
    and after.ashore == @ashore + made.walkers
    and identical(after, Game { ..self, ashore: after.ashore })
}

// Everyone who has a route takes it, and the rest wait for more stones.
pub fn Game.call_crossing(edit self) -> Crossing {
  claim result == (old self).next_crossing()
  claim (old self).crosses_to(self, result)

  planned = @next_crossing()
  @ashore.extend(planned.walkers)
  planned
}

pub fn Game.outcome(self) -> Outcome {
  claim (result == :safe) == every walker: Walker { @ashore.has(walker) }

  // A game goes on for just as long as there's a rock to throw, or someone who could cross.
  claim (result == :undecided)
    == ((any bank in Bank.all {
      any rock in Rock.all { @may_throw(bank, rock) }
    })
      or any walker in Walker.all {
        @bank_of(walker) == :sandbank and can_cross(walker, @estuary)
      })

  if @walkers_on(:sandbank).is_empty() { return :safe }
  can_throw = Bank.all.any(bank => Rock.all.any(rock => @obstacle(bank, rock) is none))
  if can_throw or not @next_crossing().walkers.is_empty() { :undecided } else { :stranded }
}
