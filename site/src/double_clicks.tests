// A second press, where the first closed something or asked for a hint.
import random
import test_tabs { BrowserTab, css, role, wait }
import ./helpers {
  choose, first_stones_key, kept_cobble, kept_game, lose_first_stones, news, open, open_phone,
  throw_at, tide, win_first_stones, within,
}
import ./scene/camera { Point }

with test_tabs

const gaps = [60ms, 150ms, 300ms]

// Takes the mouse to a pixel of the window, whatever is there, or puts a finger down on it.
fn reach(tab: BrowserTab, pixel: Point, by_touch: Bool) {
  front = css(if tab.count(css("dialog")) > 0 { "dialog" } else { ".game" })
  box = tab.bounding_box(front)
  (x, y) = (pixel.x - box.x, pixel.y - box.y)
  if by_touch { tab.finger_down(front, x, y) } else { tab.point_at(front, x, y) }
}

fn put_down(tab: BrowserTab, pixel: Point, by_touch: Bool) {
  reach(tab, pixel, by_touch)
  if not by_touch { tab.pointer_down() }
}

fn lift(tab: BrowserTab, by_touch: Bool) {
  if by_touch { tab.finger_up() } else { tab.pointer_up() }
}

fn press_at(tab: BrowserTab, pixel: Point, by_touch: Bool = false) {
  put_down(tab, pixel, by_touch)
  lift(tab, by_touch)
}

fn press_twice(tab: BrowserTab, pixel: Point, gap: Duration, by_touch: Bool = false) {
  press_at(tab, pixel, by_touch)
  wait(gap)
  press_at(tab, pixel, by_touch)
  wait(2s)
}

test "a double-click on Next estuary throws nothing, and a later click there does" {
  set_time_limit(120s)
  tab = open()
  win_first_stones(tab)
  pixel = within(tab, "Next estuary")
  press_twice(tab, pixel, each(gaps))
  expect tab.texts(css("h1")) == ["Heavy Going"] and tide(tab) == "Tide 0"
  expect tab.is_disabled("Undo")
  press_at(tab, pixel)
  wait(2s)
  expect tide(tab) == "Tide 1" and tab.texts(css(".rock .left")) == ["×1", "×3"]
}

test "a double-click on Go back or Try again throws nothing" {
  set_time_limit(120s)
  (button, left) = each(("Go back", "Tide 2"), ("Try again", "Tide 0"))
  tab = open()
  lose_first_stones(tab)
  press_twice(tab, within(tab, button), each(gaps))
  expect tide(tab) == left
}

test "a double-click beside How to play closes it, and throws nothing" {
  set_time_limit(120s)
  tab = open()
  pixel = within(tab, css("[data-space='1,3']"))
  tab.click("How to play")
  press_twice(tab, pixel, each(gaps))
  expect tab.count(css("dialog")) == 0 and tide(tab) == "Tide 0"
}

test "a second tap on an estuary doesn't reach the Restart that was under it" {
  set_time_limit(120s)
  tab = open_phone("/?estuary=6")
  tab.resize(844, 390)
  for (column, row) in [(2, 4), (4, 3), (6, 4)] { throw_at(tab, column, row) }
  choose(tab, 1)
  restart = within(tab, "Restart")
  tab.tap("Estuaries")
  wait(1s)
  press_twice(tab, restart, 600ms, by_touch: true)
  expect tab.texts(css("h1")) == ["Fool's Sand"] and tide(tab) == "Tide 3"
  press_at(tab, restart, by_touch: true)
  expect tide(tab) == "Tide 0"
}

test "a double-click on Hint costs no star, but a quick second H shows a move" {
  set_time_limit(120s)
  tab = open()
  press_twice(tab, within(tab, "Hint"), each(gaps))
  expect news(tab) == "This can be won in 2 more throws." and tab.is_visible("Show a move")
  win_first_stones(tab)
  expect tab.is_visible(role(:img, "3 of 3 stars"))

  tab.click("Play again")
  for _ in 0..2 {
    tab.press("h")
    wait(50ms)
  }

  expect news(tab).starts_with("Throw a cobble") and tab.count(css(".flag")) == 1
}

type Setting = won | lost | list | rules | playing | hinted

// Opens First Stones with a game in it, so that Undo and Restart have something to lose.
fn set_up(tab: BrowserTab, setting: Setting) {
  moves: List<Text> = match setting {
    :won => [kept_cobble(4, 3), kept_cobble(8, 3)]
    :lost => List.filled(4, kept_cobble(1, 0))
    else => [kept_cobble(4, 3)]
  }

  tab.store(:local, first_stones_key, kept_game(moves))
  tab.visit("/?estuary=1")
  match setting {
    :won | :lost => tab.press("c")
    :list => tab.click("Estuaries")
    :rules => tab.click("How to play")
    :playing => {}
    :hinted => tab.press("h")
  }

  wait(1s)
}

// All that a click can close something with, or ask for a hint with. None is the dialog's backdrop.
fn controls(setting: Setting) -> List<Text?> {
  match setting {
    :won => ["Play again", "Next estuary", "Restart"]
    :lost => ["Undo last move", "Go back", "Try again", "Restart"]
    :list => [css(".atlas li:nth-child(1) a"), css(".atlas li:nth-child(3) a"), "Close", none]
    :rules => ["Close", none]
    :playing => ["Hint"]
    :hinted => ["Show a move"]
  }
}

fn all_that_shows(tab: BrowserTab) -> (Text, Text?, List<Text>) {
  (
    tab.screen(),
    tab.stored(:local, first_stones_key),
    tab.texts(css("#estuary:focus, button:focus")),
  )
}

test "whatever was closed or asked, a second press near it changes nothing, however long it's held" {
  set_time_limit(240s)
  (width, height, by_touch) = each((1280, 760, false), (844, 390, true), (360, 640, true))
  tab = open_phone("/")
  tab.resize(width, height)
  var rng = random.new(width)
  for setting in Setting.all {
    for control in controls(setting) {
      set_up(tab, setting)
      first = if control is some(target) {
        within(tab, target, across: 0.2 + 0.6 * rng.float(), down: 0.2 + 0.6 * rng.float())
      } else {
        Point { x: 4.0, y: F64(height) / 2.0 }
      }

      before = all_that_shows(tab)
      press_at(tab, first, by_touch)
      wait(Duration.from_ms(rng.between(50, 950)))
      second = Point {
        x: max(1.0, first.x + F64(rng.between(-20, 20))),
        y: min(F64(height - 1), first.y + F64(rng.between(-20, 20))),
      }

      if not by_touch { reach(tab, second, false) }
      once = all_that_shows(tab)
      expect once != before
      put_down(tab, second, by_touch)
      wait(if rng.chance(0.5) { 50ms } else { 1.5s })
      lift(tab, by_touch)
      wait(1s)
      expect all_that_shows(tab) == once
    }
  }
}

// Each press of Hint that counts takes it a step round these, so the news tells how many have.
const hint_cycle = ["Pick a rock", "This can be won", "Throw a"]

test "a press is ignored just if it begins within a second and 30 pixels of one that counted" {
  set_time_limit(120s)
  by_touch = each(false, true)

  // In First Stones, a test's tab measures Hint nine pixels from where it presses it.
  tab = open_phone("/?estuary=2")
  tab.resize(1280, 760)
  left = within(tab, css(".hint"), across: 0.1)
  var rng = random.new(Int(by_touch)), now = 0, counted = List<(Int, Int)>()
  for _ in 0..40 {
    offset = [0, 29, 31, 62][rng.below(4)]
    (held, gap) = ([0, 0, 400][rng.below(3)], [55, 55, 310, 610, 985, 1015][rng.below(6)])
    is_ignored = counted.any(((time, at)) => now - time < 1000 and (offset - at).abs() <= 30)
    put_down(tab, Point { x: left.x + F64(offset), y: left.y }, by_touch)
    wait(Duration.from_ms(held))
    lift(tab, by_touch)
    if not is_ignored { counted.push((now + held, offset)) }
    wait(Duration.from_ms(gap))
    now += held + gap
    expect news(tab).starts_with(hint_cycle[counted.size % 3])
  }
}

test "an ignored finger that slides doesn't aim, and one farther off still aims and throws" {
  set_time_limit(120s)
  tab = open_phone("/?estuary=1")
  set_up(tab, :lost)
  pixel = within(tab, "Try again")
  press_at(tab, pixel, by_touch: true)
  put_down(tab, pixel, true)
  tab.finger_move(css(".game"), pixel.x - 20.0, pixel.y)
  tab.finger_up()
  expect tab.count(css(".ghost-rock")) == 0
  press_twice(tab, within(tab, css("[data-space='2,0']")), 100ms, by_touch: true)
  expect tide(tab) == "Tide 1"
}

test "quick clicks on Undo all count, even if the first closes a card" {
  set_time_limit(120s)
  tab = open_phone("/")
  set_up(tab, :lost)
  pixel = within(tab, "Undo")
  for _ in 0..4 { press_at(tab, pixel) }
  expect tide(tab) == "Tide 1"
}

test "a key is never ignored, and never has a click ignored" {
  set_time_limit(120s)
  tab = open_phone("/?estuary=1")
  tab.click("How to play")
  tab.press("escape")
  wait(600ms)
  tab.click("How to play")
  expect tab.count(css("dialog")) == 1
  tab.press("escape")

  for _ in 0..2 {
    tab.click(css(".hint"))
    wait(50ms)
  }

  tab.press_in("Show a move", "enter")
  expect tab.count(css(".flag")) == 1
  wait(950ms)
  tab.click("Hint")
  expect tab.count(css(".flag")) == 0
}
