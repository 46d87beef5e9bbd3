// The game that's being played, and everything that the player can do to it.
import extra/undo
import ./rules/family { Walker }
import ./rules/forecast
import ./rules/game { Game }
import ./rules/grid { Cell, cell_at, columns, rows }
import ./rules/levels
import ./rules/rocks { Rock }
import ./rules/throwing { Bank, Throw }
import ./words

pub data Hand { bank: Bank, rock: Rock }

pub var level = levels.all[0]
pub var game = @level.start()
var history = undo.History<Game>.new()
pub live can_undo = @history.can_undo()

// What a call would bring about now.
pub live prospect = @game.next_crossing()

// The picture shows where a stone would help one of those who have no route.
var chosen: Walker? = none
live stuck = @game.walkers_on(:sandbank).filter(walker => not @prospect.walkers.has(walker))

pub live followed: Walker? = if @chosen is some(walker) and @stuck.has(walker) {
  walker
} else {
  @stuck.first()
}

// What happened last.
pub var news = ""

// The rock that was picked stays in hand for as long as there's one like it to throw.
var picked: Hand? = none
pub live hands = hands_in(@game)

pub live in_hand: Hand? = if @picked is some(hand) and @hands.has(hand) {
  hand
} else {
  @hands.first()
}

// The keys carry on from the last aim, even once it's no longer shown.
var last_aim = cell_at(3, rows / 2)
var is_aiming = false
pub live aim: Cell? = if @is_aiming { @last_aim } else { none }
pub live outlook = forecast_aim()

fn hands_in(position: Game) -> List<Hand> {
  Bank.all
    .flat_map(bank => Rock.all.map(rock => Hand { bank, rock }))
    .filter(hand => position.obstacle(hand.bank, hand.rock) is none)
}

fn forecast_aim() -> forecast.Forecast? {
  hand = try @in_hand
  forecast.of(@game, Throw { from: hand.bank, rock: hand.rock, aim: try @aim })
}

pub fn follow(walker: Walker) { @chosen = walker }

pub fn pick(hand: Hand) { @picked = hand }

pub fn pick_next() {
  hand = @in_hand else return
  @picked = @hands[((@hands.find(hand) else 0) + 1) % @hands.size]
}

pub fn aim_at(target: Cell?) {
  @is_aiming = target is not none
  if target is some(cell) { @last_aim = cell }
}

// The first press of a key only shows where the aim is.
pub fn nudge_aim(across: Int, down: Int) {
  if not @is_aiming { return aim_at(@last_aim) }
  aim_at(
    cell_at(
      (@last_aim.column + across).clamp(1, columns - 2),
      (@last_aim.row + down).clamp(0, rows - 1),
    )
  )
}

pub fn throw() {
  expected = copy @outlook else return
  before = copy @game
  _ = @game.throw(expected.throw) catch _ { panic("a throw that was forecast has been refused") }
  @history.record(before)
  @news = words.after_throw(expected)
  @is_aiming = false
}

pub fn call_crossing() {
  if @prospect.walkers.is_empty() { return }
  @history.record(@game)
  crossing = @game.call_crossing()
  @news = words.after_crossing(crossing.walkers, @game.walkers_on(:sandbank))
  @is_aiming = false
}

pub fn take_back() {
  if @history.undo(edit @game) { @news = "That's been taken back." }
}

pub fn start_over() {
  @game = @level.start()
  @history.clear()
  @picked = none
  @chosen = none
  @is_aiming = false
  @news = ""
}
