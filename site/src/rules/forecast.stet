// What a throw would do, found by making it in a copy of the game.
import ./family { Walker }
import ./game { Game }
import ./throwing { Flight, Throw }

// `helped` would gain a way across, and `cut_off` would lose theirs to the tide.
pub data Forecast {
  throw: Throw,
  flight: Flight,
  is_on_rock: Bool,
  clearance: Int,
  helped: List<Walker>,
  cut_off: List<Walker>,
}

pub fn of(game: Game, throw: Throw) -> Forecast? {
  var after = copy game
  flight = after.throw(throw) catch _ { return none }
  able_now = game.next_crossing().walkers
  able_after = after.next_crossing().walkers
  Forecast {
    throw,
    flight,
    is_on_rock: game.estuary.has_stone(flight.rests),
    clearance: after.estuary.clearance(flight.rests),
    helped: able_after.filter(walker => not able_now.has(walker)),
    cut_off: able_now.filter(walker => not able_after.has(walker)),
  }
}

pub fn Forecast.falls_short(self) -> Bool { @flight.lands != @throw.aim }
pub fn Forecast.skids(self) -> Bool { @flight.rests != @flight.lands }
