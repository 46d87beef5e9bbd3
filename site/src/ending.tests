import test_tabs { BrowserTab, css, role, wait }
import ./helpers {
  aim_at, bridge_first_stones, call_crossing, open, play_solution, results_key, tide, waste_rocks,
  win_first_stones,
}
import ./rules/levels

with test_tabs

fn verdict(tab: BrowserTab) -> Text { tab.texts(css(".ending p")).join("") }

test "a crossing in par earns three stars, and leads to the next estuary" {
  tab = open()
  win_first_stones(tab)
  expect verdict(tab) == "Everyone crossed after 2 throws, which is right on par."
  expect tab.is_visible(role(:img, "3 of 3 stars"))
  tab.click("Next estuary")
  expect tab.texts(css("h1")) == ["Heavy Going"] and tide(tab) == "Tide 0"
  expect tab.is_disabled("Undo") and verdict(tab) == ""
  tab.back()
  expect tab.texts(css("h1")) == ["First Stones"]
}

test "the best result outlasts a worse one, and a reload" {
  tab = open()
  waste_rocks(tab, 1)
  win_first_stones(tab)
  expect tab.is_visible(role(:img, "2 of 3 stars"))
  tab.click("Play again")
  waste_rocks(tab, 2)
  win_first_stones(tab)
  expect verdict(tab) == "Everyone crossed after 4 throws, which is 2 over par. Your best is 3."
  expect tab.is_visible(role(:img, "1 of 3 stars"))

  tab.visit("/")
  expect tab.texts(css("h1")) == ["Heavy Going"]
  tab.click("Estuaries")
  expect tab.texts(css(".atlas small"))[..2] == ["Best 3 · par 2", "Par 4"]
}

test "when the rocks run out, those who can still cross, and the rest are cut off" {
  tab = open()
  waste_rocks(tab, 4)
  expect verdict(tab) == ""
  call_crossing(tab)
  expect verdict(tab)
    == "There's no rock left that anyone can throw, so Pip and Gran will have to wait for the ferry."
  expect tab.count(css(".ferry")) == 1 and tab.stored(:local, results_key) is none
  tab.click("Undo last move")
  expect verdict(tab) == "" and tide(tab) == "Tide 4"
}

test "a win is kept under its own estuary, even if another is opened while the family crosses" {
  tab = open("/?estuary=2")
  tab.click("Estuaries")
  tab.click(css(".atlas li:nth-child(1) a"))
  bridge_first_stones(tab)
  tab.click("Call the crossing")
  tab.back()
  wait(8s)
  expect tab.texts(css("h1")) == ["Heavy Going"] and tide(tab) == "Tide 0" and verdict(tab) == ""
  tab.click("Estuaries")
  expect tab.texts(css(".atlas small"))[..2] == ["Best 2 · par 2", "Par 4"]
}

test "nothing more can be thrown once everyone is ashore" {
  tab = open("/?estuary=5")
  play_solution(tab, levels.all[4])
  expect tab.count(css(".rock:not(:disabled)")) == 0
}

test "holding Space on the last throw doesn't wipe the game before it can be undone" {
  tab = open()
  call_crossing(tab)
  waste_rocks(tab, 3)
  aim_at(tab, 1, 0)
  tab.key_down("space")
  wait(2s)
  tab.key_repeat("space")
  tab.key_up("space")
  expect tide(tab) == "Tide 4" and tab.is_visible("Undo last move")
}

type LastMove = losing_throw | losing_call | winning_call

// Plays up to a game's last move, and gives the focus to the control that makes it.
fn get_ready_for(tab: BrowserTab, last: LastMove) {
  match last {
    :losing_throw => {
      call_crossing(tab)
      waste_rocks(tab, 3)
      aim_at(tab, 1, 0)
    }
    :losing_call => {
      waste_rocks(tab, 4)
      tab.focus("Call the crossing")
    }
    :winning_call => {
      bridge_first_stones(tab)
      tab.focus("Call the crossing")
    }
  }
}

test "however a game ends, its result stays until a key is pressed afresh" {
  set_time_limit(120s)
  (last, key) = (each(LastMove.all), each("enter", "space"))
  tab = open()
  get_ready_for(tab, last)

  // A button takes Space when it's let go, so there the held key is a second press.
  if key == "space" and last != :losing_throw { tab.press(key) }
  tab.key_down(key)
  for _ in 0..16 {
    wait(500ms)
    tab.key_repeat(key)
  }

  tab.key_up(key)
  expect tab.texts(css(".ending h2"))
    == [if last == :winning_call { "Home and dry!" } else { "Cut off by the tide" }]

  tab.press(key)
  expect verdict(tab) == "" and tide(tab) == "Tide 0"
}
