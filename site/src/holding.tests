// Taking back one stone with a finger. test/taking_back.py has the mouse and the pen.
import test_tabs { BrowserTab, css, wait }
import ./helpers { height_at, news, open_phone, tap_space, tide, touch_space }
import ./rules/grid { Column, Row, cell_at }
import ./scene/camera { Camera }

with test_tabs

// First Stones, with so many cobbles at 4 across, row 4.
fn with_stack(cobbles: Int) -> BrowserTab {
  tab = open_phone("/?estuary=1")
  for _ in 0..cobbles {
    for _ in 0..2 { tap_space(tab, 4, 3) }
    wait(1s)
  }

  expect tide(tab) == "Tide {cobbles}"
  tab
}

fn hold(tab: BrowserTab, column: Column, row: Row, time: Duration) {
  touch_space(tab, column, row)
  wait(time)
  tab.finger_up()
  wait(2s)
}

test "a hold takes a stone back and throws nothing, even where a tap would have" {
  tab = with_stack(1)
  tap_space(tab, 4, 3)
  hold(tab, 4, 3, 3s)
  expect tide(tab) == "Tide 0" and tab.texts(css(".rock .left")) == ["×4"]
  expect tab.texts(css(".news")) == ["The cobble is back on the sandbank."]
  tap_space(tab, 4, 3)
  expect news(tab).starts_with("The cobble will") and tab.is_disabled("Undo")
}

test "a hold takes one stone after a second, and no more however long it lasts" {
  tab = with_stack(2)
  touch_space(tab, 4, 3)
  wait(950ms)
  expect tide(tab) == "Tide 2"
  wait(100ms)
  expect tide(tab) == "Tide 1"
  wait(5s)
  tab.finger_up()
  expect tide(tab) == "Tide 1" and height_at(tab, 4, 3) == "+6"
}

test "a shorter touch on a stone, or a hold on a bare space, aims and then throws" {
  (column, time) = each((4, 900ms), (8, 3s))
  tab = with_stack(1)
  hold(tab, Column(column), 3, time)
  expect tide(tab) == "Tide 1" and news(tab).starts_with("The cobble will")
  hold(tab, Column(column), 3, time)
  expect tide(tab) == "Tide 2"
}

test "a hold on an old stone says so, and throws nothing" {
  tab = open_phone("/?estuary=4")
  tap_space(tab, 8, 2)
  hold(tab, 8, 2, 2s)
  expect news(tab) == "You didn't throw that stone." and tide(tab) == "Tide 0"
}

type Upset = slide | interruption | second_finger | undo

test "a hold takes nothing if it slides or is interrupted, or the game changes under it" {
  set_time_limit(120s)
  upset = each(Upset.all)
  tab = with_stack(2)
  touch_space(tab, 4, 3)
  wait(500ms)
  away = Camera.tall.middle(cell_at(4, 4))
  match upset {
    :slide => tab.finger_move(css("#estuary"), away.x, away.y)
    :interruption => tab.cancel_touch()
    :second_finger => touch_space(tab, 8, 3, finger: 2)
    :undo => tab.press("u")
  }

  wait(2s)
  expect tide(tab) == if upset == :undo { "Tide 1" } else { "Tide 2" }
}

test "a hold that began while a move played out takes nothing" {
  tab = with_stack(1)
  for _ in 0..2 { tap_space(tab, 4, 3) }
  hold(tab, 4, 3, 3s)
  expect tide(tab) == "Tide 2"
}
