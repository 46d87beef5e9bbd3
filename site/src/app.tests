import test_tabs { css, open_tab }
import ./helpers { aim_at, height_at, news, open, throw_at, tide, win_first_stones }

with test_tabs

test "each space shows its height against the water" {
  tab = open()
  expect tab.count(css("[data-space]")) == 77
  expect [height_at(tab, 2, 3), height_at(tab, 4, 3), height_at(tab, 11, 1)] == ["+5", "−2", "0"]
}

test "a throw does what its preview said, and the tide rises a mark everywhere" {
  tab = open()
  aim_at(tab, 4, 3)
  expect news(tab) == "The cobble will stand 6 marks above the water."
  expect tab.texts(css(".ghost-rock text")) == ["+6"] and tide(tab) == "Tide 0"

  throw_at(tab, 4, 3)
  expect [height_at(tab, 2, 3), height_at(tab, 4, 3), height_at(tab, 11, 1)] == ["+4", "+6", "−1"]
  expect tide(tab) == "Tide 1" and tab.count(css(".gauge .covered")) == 1
  expect tab.texts(css(".rock .left")) == ["×3"]

  aim_at(tab, 10, 3)
  expect news(tab)
    == "The cobble will fall short and stand 5 marks above the water. Pip and Gran could then cross."
}

test "Undo reverses one throw with its mark, and Restart reverses all" {
  tab = open()
  expect tab.is_disabled("Undo")
  throw_at(tab, 4, 3)
  throw_at(tab, 4, 3)
  expect height_at(tab, 4, 3) == "+14"
  tab.click("Undo")
  expect height_at(tab, 4, 3) == "+6" and tide(tab) == "Tide 1"
  tab.click("Restart")
  expect height_at(tab, 4, 3) == "−2" and tab.is_disabled("Undo")
}

test "R goes round the rocks, and the preview follows the one in hand" {
  tab = open("/?estuary=3")
  aim_at(tab, 7, 4)
  expect news(tab) == "The cobble will stand 5 marks above the water. Uncle could then cross."
  tab.press("r")
  expect news(tab).starts_with("The slab will skid on and stand 4 marks above the water.")
  tab.press("r")
  expect tab.texts(css(".rock[aria-pressed=true] strong")) == ["Cobble"]
}

test "the rules explain the rings, the hint and what its help costs" {
  tab = open()
  tab.click("How to play")
  for phrase in ["faint and dashed", "Go back", "shown a move", "one star"] {
    expect tab.has_text(css(".help"), phrase)
  }
}

test "the rules explain each way to take back one stone" {
  tab = open()
  tab.click("How to play")
  for phrase in ["Take back one stone", "Right-click", "hold a finger", "Delete or Backspace"] {
    expect tab.has_text(css(".help ol"), phrase)
  }
}

test "keys do nothing to the game while the rules are open" {
  tab = open()
  tab.click("How to play")
  tab.press("c")
  tab.press("escape")
  expect tab.count(css("dialog")) == 0 and tab.is_disabled("Undo")
}

test "a game plays through with the sound on, and it stays off once it's been turned off" {
  set_time_limit(120s)
  tab = open_tab("/")
  tab.set_frame_rate(10)
  expect tab.attribute(css("[aria-label=Sound]"), "aria-pressed") == "true"
  win_first_stones(tab)
  expect tab.is_visible("Home and dry!") and tab.browser_messages().is_empty()
  tab.click("Sound")
  tab.reload()
  expect tab.attribute(css("[aria-label=Sound]"), "aria-pressed") == "false"
}

test "clicking about at random breaks nothing" {
  set_time_limit(120s)
  open("/?estuary=9").run_random_steps(40)
}
