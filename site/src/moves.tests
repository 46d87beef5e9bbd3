// Presses things in any order, and compares the page with a plain list of games.
import random
import test_tabs { BrowserTab, css, wait }
import ./helpers { aim_at, choose, open, tide }
import ./rules/game { Game }
import ./rules/grid { cell_at }
import ./rules/levels
import ./rules/rocks { Rock }
import ./rules/throwing { Bank, Throw }

with test_tabs

// `glance` is too short for a move to play out, even several times over.
type Step = throw(Spot) | call | undo | restart | open_other | reload | glance | settle
type Spot = near | far

const every_step: List<Step> = [
  :throw(:near), :throw(:far), :call, :undo, :restart, :open_other, :reload, :glance, :settle,
]

// `games` has the start, and then the game after each move that stands. `left` has the same for
// each estuary, as it was when it was last open.
type Model {
  number: Int = 1,
  games: List<Game> = [levels.all[0].start()],
  left: Map<Int, List<Game>> = Map(),
  is_busy: Bool = false,
}

fn Model.open(edit self, number: Int) {
  if @games[@games.size - 1].outcome() == :safe { @games.truncate(1) }
  @left[@number] = @games
  @games = @left.get(number) else [levels.all[number - 1].start()]
  @number = number
  @is_busy = false
}

fn Model.shown(self) -> Game { @games[@games.size - 1 - Int(@is_busy)] }

// No rock is picked, so it's the first that can be thrown.
fn throw_for(game: Game, spot: Spot) -> Throw? {
  aim = cell_at(if spot == :near { 4 } else { 8 }, 3)
  Bank.all
    .flat_map(from => Rock.all.map(rock => Throw { from, rock, aim }))
    .first_where(throw => game.obstacle(throw.from, throw.rock) is none)
}

fn take_step(tab: BrowserTab, edit model: Model, step: Step) {
  var game = model.shown()
  match step {
    :throw(spot) => if not model.is_busy and throw_for(game, spot) is some(throw) {
      aim_at(tab, throw.aim.column, throw.aim.row)
      tab.press("enter")
      _ = game.throw(throw)
      model.games.push(game)
      model.is_busy = true
    } else {
      for key in ["right", "enter", "enter"] { tab.press(key) }
    }
    :call => {
      tab.press("c")
      if not model.is_busy and not game.call_crossing().walkers.is_empty() {
        model.games.push(game)
        model.is_busy = true
      }
    }
    :undo => {
      tab.press("u")
      model.games.truncate(max(1, model.games.size - 1))
      model.is_busy = false
    }
    :restart => if model.games.size > 1 {
      tab.click("Restart")
      model.games.truncate(1)
      model.is_busy = false
    }
    :open_other => {
      model.open(if model.number == 1 { 9 } else { 1 })
      choose(tab, model.number)
    }
    :reload => {
      model.open(copy model.number)
      tab.reload()
    }
    :glance => wait(50ms)
    :settle => {
      wait(8s)
      model.is_busy = false
    }
  }
}

fn play_along(steps: [Step]) {
  tab = open("/?estuary=1")
  var model = Model {}
  for step in steps {
    take_step(tab, edit model, step)
    game = model.shown()
    expect tab.texts(css("h1")) == [levels.all[model.number - 1].title]
    expect tide(tab) == "Tide {game.estuary.tide}"
    expect tab.count(css(".gauge .covered")) == game.estuary.tide
    expect tab.count(css(".member .ashore")) == game.walkers_on(:shore).size
    expect tab.is_disabled("Undo") == (model.games.size == 1)
    expect tab.is_disabled("Call the crossing")
      == (model.is_busy or game.next_crossing().walkers.is_empty())
    for bank in Bank.all {
      expect tab.count(css(".heap.{bank.name} > g")) == game.pile(bank).size
    }
  }
}

// A session takes seconds, so this draws a few long ones. It favors the steps that get somewhere.
test "the page shows the moves that stand, in whatever order things are pressed" {
  set_time_limit(120s)
  var rng = random.new(each(0..8))
  choices = every_step + [:throw(:near), :throw(:far), :call, :settle, :settle, :settle]
  play_along(List.filled_by(24, _ => choices[rng.below(choices.size)]))
}

test "any step may come in the middle of a throw or a crossing" {
  set_time_limit(120s)
  move = each(Step.throw(:far), :call)
  step = each(Step.throw(:near), :call, :undo, :restart, :open_other, :reload)
  play_along([:throw(:near), :settle, move, :glance, step, :settle, :throw(:far), :settle, :undo])
}
