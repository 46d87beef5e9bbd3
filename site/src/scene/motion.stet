// How a move plays out in the picture. Everything here is a function of the time since it began.
import math { pi }
import ../rules/family { Walker }
import ../rules/game { Game }
import ../rules/grid { Cell }
import ../rules/rocks { Rock }
import ../rules/session { Event }
import ./aiming { Arc }
import ./camera { Camera, Point }
import ./people { Pose }
import ./places

// These are in seconds.
const wind_up = 0.25
pub const until_splash = 0.85
const skid_time = 0.55
const beat_time = 0.55

// How many beats it takes to walk along a bank, to the start of a route or from its end.
const stroll = 1.5

// How much of a beat a step takes. The rest is spent standing, so it's plain who has which stone.
const step_part = 0.78

// When the feet come down for a beat of a crossing.
pub fn footfall(beat: Int) -> F64 { (stroll + F64(beat - 1) + step_part) * beat_time }

pub data Scene { before: Game, after: Game, event: Event }

pub fn Scene.duration(self) -> F64 {
  match @event {
    :throw(forecast) => until_splash + (if forecast.skids() { skid_time } else { 0.0 })
    :crossing(crossing) => (F64(crossing.beats()) + 2.0 * stroll) * beat_time
  }
}

pub data Missile { rock: Rock, at: Point, spin: F64, is_submerged: Bool }

pub fn Scene.missile(self, seconds: F64, camera: Camera) -> Missile? {
  :throw(forecast) = @event else return none
  arc = Arc.of(forecast, @before.estuary, camera)
  rock = forecast.throw.rock
  if seconds > until_splash {
    left = 1.0 - progress(seconds, until_splash, skid_time)
    at = arc.to.toward(camera.middle(forecast.flight.rests), 1.0 - left * left)
    return Missile { rock, at, spin: 0.0, is_submerged: true }
  }

  part = progress(seconds, wind_up, until_splash - wind_up)
  at = arc.from.toward(arc.bend, part).toward(arc.bend.toward(arc.to, part), part)
  Missile { rock, at, spin: if rock.skid > 0 { 0.0 } else { part * 360.0 }, is_submerged: false }
}

pub fn Scene.pose(self, walker: Walker, seconds: F64, camera: Camera) -> Pose {
  start = places.standing(@before, walker, camera)
  end = places.standing(@after, walker, camera)
  match @event {
    :throw(forecast) => {
      if @before.thrower(forecast.throw.from) != walker { return start }
      heave = (pi * progress(seconds, 0.0, 2.2 * wind_up)).sin()
      Pose { ..start, arms: start.arms + 140.0 * heave, spread: 0.3 * heave }
    }
    :crossing(crossing) => {
      beat = seconds / beat_time - stroll
      route = crossing.route_of(walker)
        else return strolling(start.at, end, progress(beat, F64(crossing.beats()), stroll))
      on_route(
        route.map(cell => camera.surface(@before.estuary, cell)),
        departure(route),
        start,
        end,
        beat,
      )
    }
  }
}

// The last beat that a walker spends on the sandbank.
fn departure(route: [Cell]) -> Int {
  route.find_last_where(cell => cell.is_sandbank()) else panic("a route starts on the sandbank")
}

fn on_route(stops: [Point], leaves: Int, start: Pose, end: Pose, beat: F64) -> Pose {
  arrives = stops.size - 1
  if beat < F64(leaves) {
    return strolling(
      start.at,
      Pose { at: stops[leaves] },
      progress(beat, F64(leaves) - stroll, stroll),
    )
  }

  if beat >= F64(arrives) {
    return strolling(stops[arrives], end, progress(beat, F64(arrives), stroll))
  }

  step = beat.floor().to_int_clamped(leaves, arrives - 1)
  stepping(stops[step], stops[step + 1], progress(beat, F64(step), step_part))
}

fn stepping(from: Point, to: Point, part: F64) -> Pose {
  if from == to { return Pose { at: from, arms: 60.0 } }
  lift = (pi * part).sin()
  Pose {
    at: from.toward(to, part),
    hop: lift * (14.0 + from.gap(to) * 0.12),
    spread: lift,
    arms: 60.0 + 50.0 * lift,
  }
}

fn strolling(from: Point, end: Pose, part: F64) -> Pose {
  if part >= 1.0 or from == end.at { return end }
  gait = (3.0 * pi * part).sin().abs()
  Pose { at: from.toward(end.at, part), hop: 3.0 * gait, spread: 0.35 * gait }
}

// How much of a stretch of time has passed, from 0 to 1.
fn progress(now: F64, start: F64, length: F64) -> F64 { ((now - start) / length).clamp(0.0, 1.0) }
