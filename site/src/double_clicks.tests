// A second press, where the first closed something or asked for a hint.
import test_tabs { BrowserTab, css, role, wait }
import ./helpers { call_crossing, choose, news, open, open_phone, pick, throw_at, tide }
import ./scene/camera { Point }

with test_tabs

const gaps = [60ms, 150ms, 300ms]

fn within(tab: BrowserTab, target: Str, across: F64 = 0.5, down: F64 = 0.5) -> Point {
  box = tab.bounding_box(target)
  Point { x: box.x + box.width * across, y: box.y + box.height * down }
}

// Puts the mouse's button or a finger down at a pixel of the window, whatever is there.
fn put_down(tab: BrowserTab, pixel: Point, by_touch: Bool) {
  front = css(if tab.count(css("dialog")) > 0 { "dialog" } else { ".game" })
  box = tab.bounding_box(front)
  if by_touch {
    return tab.finger_down(front, pixel.x - box.x, pixel.y - box.y)
  }

  tab.point_at(front, pixel.x - box.x, pixel.y - box.y)
  tab.pointer_down()
}

fn lift(tab: BrowserTab, by_touch: Bool) {
  if by_touch { tab.finger_up() } else { tab.pointer_up() }
}

fn press_at(tab: BrowserTab, pixel: Point, by_touch: Bool = false) {
  put_down(tab, pixel, by_touch)
  lift(tab, by_touch)
}

fn press_twice(tab: BrowserTab, pixel: Point, gap: Duration, by_touch: Bool = false) {
  press_at(tab, pixel, by_touch)
  wait(gap)
  press_at(tab, pixel, by_touch)
  wait(2s)
}

fn win_first_stones(tab: BrowserTab) {
  for column in [4, 8] { throw_at(tab, column, 3) }
  call_crossing(tab)
}

test "a double-click on Next estuary throws nothing, and a later click there does" {
  set_time_limit(120s)
  tab = open()
  win_first_stones(tab)
  pixel = within(tab, "Next estuary")
  press_twice(tab, pixel, each(gaps))
  expect tab.texts(css("h1")) == ["Heavy Going"] and tide(tab) == "Tide 0"
  expect tab.is_disabled("Undo")
  press_at(tab, pixel)
  wait(2s)
  expect tide(tab) == "Tide 1" and tab.texts(css(".rock .left")) == ["×1", "×3"]
}

test "a double-click on Go back or Try again throws nothing" {
  set_time_limit(120s)
  (button, left) = each(("Go back", "Tide 2"), ("Try again", "Tide 0"))
  tab = open()
  for _ in 0..4 { throw_at(tab, 1, 0) }
  call_crossing(tab)
  press_twice(tab, within(tab, button), each(gaps))
  expect tide(tab) == left
}

test "a double-click beside How to play closes it, and throws nothing" {
  set_time_limit(120s)
  tab = open()
  pixel = within(tab, css("[data-space='1,3']"))
  tab.click("How to play")
  press_twice(tab, pixel, each(gaps))
  expect tab.count(css("dialog")) == 0 and tide(tab) == "Tide 0"
}

test "a second tap on an estuary doesn't reach the Restart that was under it" {
  set_time_limit(120s)
  tab = open_phone("/?estuary=6")
  tab.resize(844, 390)
  for (column, row) in [(2, 4), (4, 3), (6, 4)] { throw_at(tab, column, row) }
  choose(tab, 1)
  restart = within(tab, "Restart")
  tab.tap("Estuaries")
  wait(1s)
  press_twice(tab, restart, 600ms, by_touch: true)
  expect tab.texts(css("h1")) == ["Fool's Sand"] and tide(tab) == "Tide 3"
  press_at(tab, restart, by_touch: true)
  expect tide(tab) == "Tide 0"
}

test "a double-click on Hint costs no star, but a quick second H shows a move" {
  set_time_limit(120s)
  tab = open()
  press_twice(tab, within(tab, "Hint"), each(gaps))
  expect news(tab) == "This can be won in 2 more throws." and tab.is_visible("Show a move")
  win_first_stones(tab)
  expect tab.is_visible(role(:img, "3 of 3 stars"))

  tab.click("Play again")
  for _ in 0..2 {
    tab.press("h")
    wait(50ms)
  }

  expect news(tab).starts_with("Throw a cobble") and tab.count(css(".flag")) == 1
}
