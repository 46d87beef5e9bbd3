// A move takes effect at once, and is then played out here. Stopping the playback loses nothing.
import ./rules/grid { Cell }
import ./scene/motion { Scene }

pub var scene: Scene? = none
pub var seconds = 0.0

// The latest splash. Its number restarts the ripples, even in the same place.
pub data Splash { key number: Int, cell: Cell }
pub var splash: Splash? = none

pub action show(next: Scene) {
  restart if running

  @scene = next
  @seconds = 0.0
  if Window.matches_media("(prefers-reduced-motion: reduce)") {
    // The pause keeps a double click from throwing two rocks.
    await sleep(400ms)
  } else {
    if next.event is :throw(forecast) {
      await play_until(motion.until_splash)
      @splash = Splash { number: (@splash?.number else 0) + 1, cell: forecast.flight.lands }
    }

    await play_until(next.duration())
  }

  @scene = none
}

fn play_until(end: F64) {
  if @seconds >= end { return }
  var last_frame = await Window.next_frame()
  while @seconds < end {
    now = await Window.next_frame()

    // A hidden tab gets no frames, so a long gap counts as a short one.
    @seconds = min(end, @seconds + min(now - last_frame, 100.0) / 1000.0)
    last_frame = now
  }
}

pub fn stop() {
  show.stop()
  @scene = none
  @splash = none
}
