// The keyboard's shortcuts.
import widgets/shortcuts { Command }
import ./hint
import ./play
import ./stage

pub type Key = left | right | up | down | next_rock | call | take_back | hint

pub const commands: List<Command<Key>> = [
  Command { id: :left, label: "Aim left", keys: "left" },
  Command { id: :right, label: "Aim right", keys: "right" },
  Command { id: :up, label: "Aim up", keys: "up" },
  Command { id: :down, label: "Aim down", keys: "down" },
  Command { id: :next_rock, label: "Pick another rock", keys: "r" },
  Command { id: :call, label: "Call the crossing", keys: "c" },
  Command { id: :take_back, label: "Undo", keys: "u" },
  Command { id: :hint, label: "Hint, and again to show a move", keys: "h" },
]

pub fn obey(key: Key, is_held: Bool) {
  match key {
    :left => stage.steer(-1, 0)
    :right => stage.steer(1, 0)
    :up => stage.steer(0, -1)
    :down => stage.steer(0, 1)
    :next_rock => play.pick_next()
    :call => play.call_crossing()
    :take_back => play.take_back()
    // A second press costs stars, so a key that's only held down mustn't count as one.
    :hint => if not is_held { press_hint() }
  }
}

// With the focus on the estuary, Enter makes the throw that's shown.
fn press_hint() {
  hint.press()
  if hint.flagged is not none { Window.focus("estuary") }
}
