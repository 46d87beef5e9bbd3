// A move takes effect at once, and is then played out here. Stopping the playback loses nothing.
import ./play
import ./rules/crossing { Crossing }
import ./rules/forecast { Forecast }
import ./rules/grid { Cell }
import ./scene/motion { Scene }
import ./sound

pub var seconds = 0.0

// The latest splash. Its number restarts the ripples, even in the same place.
pub data Splash { key number: Int, cell: Cell }
pub var splash: Splash? = none

pub action show(next: Scene) {
  restart if running

  sound.wake()
  @seconds = 0.0
  if Window.matches_media("(prefers-reduced-motion: reduce)") {
    // The pause keeps a double click from throwing two rocks.
    await sleep(400ms)
  } else {
    match next.event {
      :throw(forecast) => await play_throw(forecast)
      :crossing(crossing) => await play_crossing(crossing)
    }

    await play_until(next.duration())
  }

  play.finish_move()
  if next.after.outcome() == :safe { sound.cheer() }
}

fn play_throw(forecast: Forecast) {
  await play_until(motion.until_splash)
  @splash = Splash { number: (@splash?.number else 0) + 1, cell: forecast.flight.lands }
  if forecast.is_on_rock { sound.clack() } else { sound.splash(forecast.throw.rock) }
}

fn play_crossing(crossing: Crossing) {
  for beat in 1..=crossing.beats() {
    await play_until(motion.footfall(beat))
    for at, route in crossing.routes {
      if beat < route.size and route[beat] != route[beat - 1] {
        sound.footstep(crossing.walkers[at])
      }
    }
  }
}

fn play_until(end: F64) {
  if @seconds >= end { return }
  var last_frame = await Window.next_frame()
  while @seconds < end {
    now = await Window.next_frame()

    // A hidden tab gets no frames, so a long gap counts as a short one.
    @seconds = min(end, @seconds + min(now - last_frame, 100.0) / 1000.0)
    last_frame = now
  }
}

pub fn stop() {
  show.stop()
  @splash = none
}
