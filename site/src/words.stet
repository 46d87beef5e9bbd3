// The sentences that the page says about a game.
import ./rules/family { Walker }
import ./rules/forecast { Forecast }
import ./rules/game { Refusal }
import ./rules/grid { Cell }
import ./rules/level { count_throws }
import ./rules/taking_back { Objection }
import ./rules/standing { Standing }
import ./rules/throwing { Throw }

// Such as "Pip, Gran and Mom".
pub fn names(walkers: [Walker]) -> Text {
  last = walkers.last() else return "Nobody"
  if walkers.size == 1 { return last.title }
  "{walkers[..walkers.size - 1].map(walker => walker.title).join(", ")} and {last.title}"
}

pub fn before_throw(forecast: Forecast) -> Text {
  var events = List<Text>()
  if forecast.falls_short() { events.push("fall short") }
  if forecast.skids() { events.push("skid on") }
  if forecast.is_on_rock { events.push("land on a rock") }
  lead = if events.is_empty() { "" } else { "{events.join(", ")} and " }
  verb = if forecast.clearance > 0 { "stand" } else { "lie" }
  "The {forecast.throw.rock.name} will {lead}{verb} {against_water(forecast.clearance)}."
    + about(forecast.helped, "could then cross")
    + about(forecast.cut_off, "would be cut off")
}

pub fn after_throw(forecast: Forecast) -> Text {
  verb = if forecast.clearance > 0 { "stands" } else { "lies" }
  "The tide rose a mark, and the {forecast.throw.rock.name} {verb} {against_water(forecast.clearance)}."
    + about(forecast.helped, "can now cross")
    + about(forecast.cut_off, "can no longer cross")
}

pub fn during_crossing(walkers: [Walker]) -> Text {
  if walkers.size < 2 { return "{names(walkers)} sets out alone." }
  "{walkers[0].title} has first choice of route, and then {names(walkers[1..])}."
}

pub fn after_crossing(crossed: [Walker], waiting: [Walker]) -> Text {
  "{names(crossed)} crossed." + about(waiting, "had no route, and stayed behind")
}

pub fn after_taking_back(throw: Throw) -> Text {
  "The {throw.rock.name} is back on the {throw.from.name}."
}

pub fn why_it_stays(objection: Objection) -> Text {
  match objection {
    :no_stone => "There's no stone there."
    :not_thrown => "You didn't throw that stone."
    :stopped_slab => "That stone has to stay. A slab came to rest against it."
    :needed(walkers) => "That stone has to stay. {names(walkers)} needed it to cross."
    :held_back(walkers) =>
      "That stone has to stay. Its throw raised the tide that held {names(walkers)} back."
  }
}

fn against_water(clearance: Int) -> Text {
  if clearance == 0 { return "awash, which is no foothold" }
  "{clearance.abs().with_noun("mark", "marks")} {if clearance > 0 { "above" } else { "under" }} the water"
}

fn about(walkers: [Walker], news: Str) -> Text {
  if walkers.is_empty() { "" } else { " {names(walkers)} {news}." }
}

pub fn how_it_stands(answer: Standing) -> Text {
  match answer {
    :winnable(way) if way.is_empty() => "Everyone left can cross. Call the crossing."
    :winnable(way) =>
      "This can be won in {count_throws(way).with_noun("more throw", "more throws")}."
    :lost(undos) => "This can't be won now. Go back {undos.with_noun("move", "moves")}."
  }
}

pub fn advise_throw(throw: Throw) -> Text {
  "Throw a {throw.rock.name} from the {throw.from.name} at {space(throw.aim)}."
}

pub fn advise_call(walkers: [Walker]) -> Text {
  "Call the crossing." + about(walkers, "will cross")
}

pub fn space(cell: Cell) -> Text { "{cell.column} across, row {cell.row + 1}" }

pub fn score_with_help(throws: Int, best: Int?) -> Text {
  "Everyone crossed after {throws.with_noun("throw", "throws")}, with help."
    + (if best is some(fewest) { " Your best is {fewest}." } else { "" })
}

pub fn score(throws: Int, par: Int, best: Int) -> Text {
  verdict = if throws == par {
    "right on par"
  } else {
    "{(throws - par).abs()} {if throws < par { "under" } else { "over" }} par"
  }

  "Everyone crossed after {throws.with_noun("throw", "throws")}, which is {verdict}."
    + (if best < throws { " Your best is {best}." } else { "" })
}

pub table excuse(refusal: Refusal) -> Str {
  :none_left    => "None left"
  :all_ashore   => "Not needed"
  :nobody_there => "Nobody there"
  :too_heavy    => "Too heavy for Pip"
  :not_in_water => "Aim at the water"
}
