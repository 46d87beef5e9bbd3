import test_tabs { css, open_blank_tab, wait }
import ./helpers { height_at, hover, open, throw_at, tide }

with test_tabs

test "a click throws at the space under the pointer, and a double click throws once" {
  tab = open()
  hover(tab, 4, 3)
  expect tab.texts(css(".ghost-rock text")) == ["+6"]
  for _ in 0..2 {
    tab.pointer_down()
    tab.pointer_up()
  }

  wait(2s)
  expect height_at(tab, 4, 3) == "+6" and tide(tab) == "Tide 1"
}

test "a press that's dragged away, or a right click, throws nothing" {
  tab = open()
  hover(tab, 4, 3)
  tab.pointer_down()
  hover(tab, 6, 5)
  tab.pointer_up()
  tab.right_click(css("#estuary"))
  wait(2s)
  expect tide(tab) == "Tide 0"
}

test "the arrow keys aim, stop at the edge, and Enter throws" {
  tab = open()
  tab.press("enter")
  for key in ["right", "right", "up", "up", "up", "up", "enter"] { tab.press(key) }
  wait(2s)
  expect height_at(tab, 4, 0) == "+3" and tide(tab) == "Tide 1"
}

test "on a phone the first tap aims and the second throws, unless it's interrupted" {
  tab = open_blank_tab()
  tab.add_touch_screen()
  tab.resize(390, 780)
  tab.visit("/")

  // The crossing runs up the screen here, so this is four columns up and three rows along.
  (x, y) = (331.0, 530.0)
  tab.finger_down(css("#estuary"), x, y)
  tab.finger_up()
  wait(2s)
  expect tab.texts(css(".ghost-rock text")) == ["+6"] and tide(tab) == "Tide 0"

  tab.finger_down(css("#estuary"), x, y)
  tab.cancel_touch()
  wait(2s)
  expect tide(tab) == "Tide 0"

  tab.finger_down(css("#estuary"), x, y)
  tab.finger_up()
  wait(2s)
  expect height_at(tab, 4, 3) == "+6"
}

test "Enter brings back the last aim before it throws again, and holding it does neither" {
  tab = open()
  throw_at(tab, 4, 3)
  tab.key_down("enter")
  tab.key_repeat("enter")
  tab.key_up("enter")
  wait(2s)
  expect tab.texts(css(".ghost-rock text")) == ["+14"] and tide(tab) == "Tide 1"
}

test "on a tall screen, the up arrow aims toward the shore" {
  tab = open()
  tab.resize(390, 780)
  for key in ["up", "up", "left", "enter"] { tab.press(key) }
  wait(2s)
  expect height_at(tab, 4, 2) == "+5"
}
