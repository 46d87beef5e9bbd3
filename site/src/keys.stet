// The keyboard's shortcuts.
import widgets/shortcuts { Command }
import ./aim
import ./hint
import ./picks
import ./play
import ./stage

pub type Key = left | right | up | down | next_rock | call | undo | take_back | hint

pub const commands: List<Command<Key>> = [
  Command { id: :left, label: "Aim left", keys: "left" },
  Command { id: :right, label: "Aim right", keys: "right" },
  Command { id: :up, label: "Aim up", keys: "up" },
  Command { id: :down, label: "Aim down", keys: "down" },
  Command { id: :next_rock, label: "Pick another rock", keys: "r" },
  Command { id: :call, label: "Call the crossing", keys: "c" },
  Command { id: :undo, label: "Undo", keys: "u" },
  Command { id: :take_back, label: "Take back the stone at the aim", keys: "delete" },
  Command { id: :take_back, label: "Take back the stone at the aim", keys: "backspace" },
  Command { id: :hint, label: "Hint, and again to show a move", keys: "h" },
]

pub fn obey(key: Key, is_held: Bool) {
  match key {
    :left => stage.steer(-1, 0)
    :right => stage.steer(1, 0)
    :up => stage.steer(0, -1)
    :down => stage.steer(0, 1)
    :next_rock => picks.pick_next_rock()
    :call => play.call_crossing()
    :undo => play.undo()
    :take_back => if not is_held { take_back_at_aim() }
    // A second press costs stars, so a key that's only held down mustn't count as one.
    :hint => if not is_held { press_hint() }
  }
}

// As with Enter, a press with no aim showing only brings back the last one.
fn take_back_at_aim() {
  if not play.can_take_back { return }
  if copy aim.space is some(cell) { play.take_back(cell) } else { aim.nudge(0, 0) }
}

// With the focus on the estuary, Enter makes the throw that's shown.
fn press_hint() {
  hint.press()
  if hint.flagged is not none { Window.focus("estuary") }
}
