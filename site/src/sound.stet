// The game's sounds, which are made as they're needed.
import browser
import storage
import ./rules/family { Walker }
import ./rules/rocks { Rock }

live muted = storage.slot("stones-before-the-tide-muted", false)
pub live is_on = not @muted.value

pub fn toggle() { @muted.set(@is_on) }

// A browser allows sound only after a click or a key press, so this is made at the first move.
var audio: AudioContext? = none

pub fn wake() {
  if @is_on and @audio is none and window.supports("AudioContext") { @audio = AudioContext() }
}

// A taller rock makes a deeper plop, and then a few drops fall back.
pub fn splash(rock: Rock) {
  pitch = 1500.0 / F64(rock.height)
  tone(pitch, pitch * 3.2, length: 0.2, volume: 0.3)
  for drop in 1..=3 {
    tone(
      700.0 + F64(drop % 2) * 260.0,
      1500.0,
      after: 0.08 + F64(drop) * 0.09,
      length: 0.06,
      volume: 0.04,
    )
  }
}

pub fn clack() {
  tone(900.0, 300.0, length: 0.05, volume: 0.25)
  tone(1300.0, 500.0, after: 0.07, length: 0.04, volume: 0.1)
}

// The family's footsteps make a chord.
table note(walker: Walker) -> F64 {
  :pip   => 784.0
  :gran  => 659.3
  :mom   => 523.3
  :uncle => 392.0
}

pub fn footstep(walker: Walker) { tone(note(walker), note(walker), length: 0.22, volume: 0.06) }

pub fn cheer() {
  for at, walker in Walker.all.reversed() {
    tone(note(walker), note(walker), after: F64(at) * 0.11, length: 0.8, volume: 0.1)
  }
}

// Slides from one pitch to another as it fades. Times are in seconds.
fn tone(from: F64, to: F64, after: F64 = 0.0, length: F64 = 0.2, volume: F64 = 0.1) {
  context = @audio else return
  if not @is_on { return }
  start = context.current_time + after
  wave = OscillatorNode(context, type: :sine)
  wave.frequency.set_value_at_time(from, start)
  wave.frequency.exponential_ramp_to_value_at_time(to, start + length)
  fade = GainNode(context)
  fade.gain.set_value_at_time(volume, start)
  fade.gain.exponential_ramp_to_value_at_time(0.001, start + length)
  wave.connect(fade)
  fade.connect(context.destination)
  wave.start(start)
  wave.stop(start + length)
}
