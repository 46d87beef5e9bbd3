// What a throw would do, found by making it in a copy of the game.
import ./crossing { can_cross }
import ./family { Walker }
import ./game { Game }
import ./throwing { Flight, Throw }

// `helped` would gain a way across, and `cut_off` would lose theirs to the tide.
pub data Forecast {
  throw: Throw,
  flight: Flight,
  is_on_rock: Bool,
  clearance: Int,
  helped: List<Walker>,
  cut_off: List<Walker>,
}

// The throw takes `before` to `after`, and all that the forecast says of it comes true.
pub spec fn Forecast.comes_true(self, before: Game, after: Game) -> Bool {
  before.leads_to(after, @throw, @flight)
    and @is_on_rock == before.estuary.has_stone(@flight.rests)
    and @clearance == after.estuary.top(@flight.rests) - after.estuary.tide
    and every walker: Walker {
      is_waiting = before.bank_of(walker) == :sandbank
      could = can_cross(walker, before.estuary)
      can = can_cross(walker, after.estuary)
      @helped.has(walker) == (is_waiting and can and not could)
        and @cut_off.has(walker) == (is_waiting and could and not can)
    }
}

pub fn of(game: Game, throw: Throw) -> Forecast? {
  claim (result is not none) == (game.may_throw(throw.from, throw.rock) and not throw.aim.is_bank())
  claim if result is some(forecast) {
    forecast.throw == throw and any after: Game { forecast.comes_true(game, after) }
  }

  (forecast, _) = try with_outcome(game, throw)
  forecast
}

// The preview and the real throw both come from here, so they can't differ.
pub fn with_outcome(game: Game, throw: Throw) -> (Forecast, Game)? {
  claim (result is not none) == (game.may_throw(throw.from, throw.rock) and not throw.aim.is_bank())
  claim if result is some((forecast, after)) {
    forecast.throw == throw and forecast.comes_true(game, after)
  }

  var after = copy game
  flight = after.throw(throw) catch _ { return none }
  able_now = game.next_crossing().walkers
  able_after = after.next_crossing().walkers
  prove every walker: Walker {
    is_waiting = game.bank_of(walker) == :sandbank
    able_now.has(walker) == (is_waiting and can_cross(walker, game.estuary))
      and able_after.has(walker) == (is_waiting and can_cross(walker, after.estuary))
  }

  forecast = Forecast {
    throw,
    flight,
    is_on_rock: game.estuary.has_stone(flight.rests),
    clearance: after.estuary.clearance(flight.rests),
    helped: able_after.filter(walker => not able_now.has(walker)),
    cut_off: able_now.filter(walker => not able_after.has(walker)),
  }

  (forecast, after)
}

pub fn Forecast.falls_short(self) -> Bool { @flight.lands != @throw.aim }
pub fn Forecast.skids(self) -> Bool { @flight.rests != @flight.lands }
