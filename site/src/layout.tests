// What fits in a window, and what shows on an upright one without scrolling.
import test_tabs { BoundingBox, BrowserTab, css, open_blank_tab, wait }
import ./helpers {
  aim_at, bridge_first_stones, lose_first_stones, news, open, open_phone, pause, tap_space, tide,
  touch_space, win_first_stones,
}
import ./rules/grid { all_cells }
import ./rules/levels
import ./rules/throwing { all_hands }

with test_tabs

// The narrowest and the lowest that are provided for, and some between. These may scroll.
const small_windows = [
  (320, 568), (360, 640), (568, 320), (667, 320), (720, 530), (780, 360), (1024, 768),
]

// Phones and tablets, and the tightest window on each side of each change in the layout.
const upright_windows = [
  (360, 640), (375, 667), (360, 780), (360, 781), (390, 781), (412, 915), (639, 640), (700, 701),
  (701, 702), (701, 781), (701, 900), (701, 901), (701, 1001), (768, 1024), (861, 862), (900, 901),
  (961, 962), (1001, 1002), (1241, 1242),
]

fn expect_inside(tab: BrowserTab, parts: Str, room: BoundingBox) {
  boxes = tab.bounding_boxes(css(parts))
  expect not boxes.is_empty()
  for box in boxes {
    expect room.x <= box.x and box.x + box.width <= room.x + room.width
    expect room.y <= box.y and box.y + box.height <= room.y + room.height
  }
}

fn expect_on_screen(tab: BrowserTab, parts: Str, width: Int, height: Int) {
  expect_inside(tab, parts, BoundingBox { x: 0.0, y: 0.0, width: F64(width), height: F64(height) })
}

fn expect_news_fits(tab: BrowserTab) {
  expect_inside(tab, ".news > :not(.sr-only)", tab.bounding_box(css(".news")))
}

fn expect_all_in_sight(tab: BrowserTab, width: Int, height: Int) {
  expect_on_screen(tab, ".game, button, .tip, .gauge, #estuary, [data-space], .news", width, height)

  // A line that's 13 pixels high is in type of 11 or 12.
  for box in tab.bounding_boxes(css("[data-space]")) { expect box.height >= 12.9 }
}

test "the fullest estuary fits a phone either way up, with its controls in sight" {
  set_time_limit(120s)
  tab = open("/?estuary=9")
  for (width, height) in [(360, 740), (844, 390), (1024, 768)] {
    tab.resize(width, height)
    expect not tab.overflows_horizontally(css("html"))
    expect_on_screen(tab, ".dock button", width, height)
  }
}

test "on a small phone that's on its side, the result's buttons aren't cut off" {
  set_time_limit(120s)
  tab = open()
  tab.set_reduced_motion(true)
  win_first_stones(tab)
  tab.resize(568, 320)
  wait(1s)
  expect tab.is_visible("Next estuary")
  expect_inside(tab, ".ending button", tab.bounding_box(css(".stage")))
}

test "on a narrow phone, the family's roster isn't cut off" {
  set_time_limit(120s)
  tab = open("/?estuary=9")
  tab.resize(320, 568)
  expect tab.bounding_box(css(".member.pip")).x >= 0.0
    and not tab.overflows_horizontally(css("html"))
}

type Showing = aiming | ready | won | lost

test "on any window, every control, the news and the result lie inside their frames" {
  set_time_limit(120s)
  showing = each(Showing.all)
  tab = open_blank_tab()
  tab.add_touch_screen()
  tab.set_reduced_motion(true)
  tab.visit(if showing == :aiming { "/?estuary=9" } else { "/?estuary=1" })
  tab.resize(1280, 760)
  match showing {
    :aiming => aim_at(tab, 11, 6)
    :ready => bridge_first_stones(tab)
    :won => win_first_stones(tab)
    :lost => lose_first_stones(tab)
  }

  for (width, height) in small_windows {
    tab.resize(width, height)
    expect not tab.overflows_horizontally(css("html"))
    expect_inside(tab, "button", tab.bounding_box(css(".game")))
    expect_news_fits(tab)
    if showing is :won | :lost {
      expect_inside(tab, ".ending", tab.bounding_box(css(".stage")))
      expect_inside(tab, ".ending button", tab.bounding_box(css(".ending")))
    }
  }
}

test "at 360 by 640, a call, a throw and an Undo need no scrolling" {
  set_time_limit(120s)
  number = each(9, 3, 5)
  tab = open_phone("/?estuary={number}")
  expect_on_screen(tab, "button", 360, 640)

  // Only in Spring Tide can anyone cross at once, and Skimming has no boulder.
  if number == 9 { tab.tap("Call the crossing") }
  wait(1s)
  expect tab.count(css(".member .ashore")) == if number == 9 { 2 } else { 0 }
  expect_on_screen(tab, "button", 360, 640)

  tab.tap(css("[data-rock='sandbank {if number == 3 { "slab" } else { "boulder" }}']"))
  for _ in 0..2 {
    tap_space(tab, 2, 4)
    expect_on_screen(tab, "button", 360, 640)
  }

  wait(1s)
  expect tide(tab) == "Tide 1"
  expect_on_screen(tab, "button", 360, 640)
  tab.tap("Undo")
  expect tide(tab) == "Tide 0"
  expect_on_screen(tab, "button", 360, 640)
}

test "on any upright screen from 360 by 640, all of every estuary shows, with legible heights" {
  set_time_limit(120s)
  number = each(0..=levels.all.size)
  tab = open_phone(if number == 0 { "/?wild=42" } else { "/?estuary={number}" })
  for (width, height) in upright_windows {
    tab.resize(width, height)
    expect_all_in_sight(tab, width, height)
  }
}

test "on any upright screen, the picture keeps still while a finger aims and throws" {
  set_time_limit(120s)
  tab = open_phone("/?estuary=9")
  tab.tap(css("[data-rock='sandbank slab']"))
  for (width, height) in upright_windows {
    tab.resize(width, height)
    picture = tab.bounding_box(css("#estuary"))

    // These have short news, and then the longest that a charted estuary opens with.
    for (column, row) in [(1, 6), (11, 1), (11, 1)] {
      expect tide(tab) == "Tide 0"
      tap_space(tab, column, row)
      expect tab.bounding_box(css("#estuary")) == picture
      expect_news_fits(tab)
    }

    wait(1s)
    expect news(tab).contains("awash") and tab.bounding_box(css("#estuary")) == picture
    expect_all_in_sight(tab, width, height)
    tab.tap("Undo")
  }
}

// Every line of each rock's button can be read, and keeps clear of its 2-pixel border.
fn expect_rocks_legible(tab: BrowserTab) {
  for hand in all_hands {
    rock = "[data-rock='{hand.bank.name} {hand.rock.name}']"
    if tab.count(css(rock)) == 0 { continue }
    button = tab.bounding_box(css(rock))
    for line in tab.bounding_boxes(css("{rock} strong, {rock} small")) {
      expect line.height >= 11.0 and line.width >= 20.0
      expect button.x + 2.0 <= line.x and line.x + line.width <= button.x + button.width - 2.0
      expect line.y + line.height <= button.y + button.height - 3.0
    }
  }
}

test "on a phone, a rock's button shows how far it flies, or why it can't be thrown" {
  set_time_limit(120s)
  number = each(4, 8, 9)
  tab = open_phone("/?estuary={number}")
  expect_rocks_legible(tab)
  expect tab.is_visible("flies 4") and tab.is_visible("Nobody there") == (number > 4)
  tab.press("c")
  wait(1s)
  expect tab.is_visible("flies 7, skids 3") and tab.is_visible("Too heavy for Pip") == (number == 8)
  for (width, height) in upright_windows.list() + [(780, 360)] {
    tab.resize(width, height)
    expect_rocks_legible(tab)
    expect_on_screen(tab, "button", width, height)
    expect not tab.overflows_horizontally(css(".pile:first-child h2"))
  }
}

fn expect_flag_clear_of_heights(tab: BrowserTab) {
  heights = tab.bounding_boxes(css("[data-space]"))
  for part in tab.bounding_boxes(css(".pole, .pennant")) {
    expect heights.all(
      box => box.x >= part.x + part.width
        or part.x >= box.x + box.width
        or box.y >= part.y + part.height
        or part.y >= box.y + box.height
    )
  }
}

test "at 360 by 640, the hints win Spring Tide in nine throws, with no scrolling" {
  set_time_limit(120s)
  tab = open_phone("/?estuary=9")
  picture = tab.bounding_box(css("#estuary"))
  var left = 9, has_called = false
  while left > 0 {
    tab.tap("Hint")
    pause()
    expect news(tab)
      == "This can be won in {left} more {if left == 1 { "throw" } else { "throws" }}."
    expect_on_screen(tab, "button", 360, 640)
    tab.tap("Show a move")
    expect_all_in_sight(tab, 360, 640)
    expect tab.bounding_box(css("#estuary")) == picture
    if tab.count(css(".flag")) > 0 and tab.attribute(css(".flag"), "data-flag") is some(flag) {
      cell = all_cells().first_where(cell => flag == "{cell.column},{cell.row}")
        else panic("no such space")
      expect news(tab).ends_with(" at {cell.column} across, row {cell.row + 1}.")
      expect has_called or news(tab).contains("from the sandbank")
      expect_flag_clear_of_heights(tab)
      tap_space(tab, cell.column, cell.row)
      left -= 1
    } else {
      expect news(tab) == "Call the crossing. Uncle will cross."
      pause()
      tab.tap("Call the crossing")
      has_called = true
    }

    wait(1s)
  }

  tab.tap("Call the crossing")
  wait(1s)
  expect tab.is_visible("Home and dry!") and tide(tab) == "Tide 9"
}

test "on any upright screen, Go back fits beside the longest news, and doesn't move the picture" {
  set_time_limit(120s)
  tab = open_phone("/?estuary=9")
  for _ in 0..2 { tap_space(tab, 2, 3) }
  wait(1s)
  tab.tap(css("[data-rock='sandbank slab']"))
  for (width, height) in upright_windows {
    tab.resize(width, height)
    picture = tab.bounding_box(css("#estuary"))
    tab.tap("Hint")
    pause()
    tap_space(tab, 11, 1)
    expect tab.is_visible("Go back") and news(tab).ends_with("would be cut off.")
    expect tab.bounding_box(css("#estuary")) == picture
    expect_on_screen(tab, "button", width, height)
    expect_news_fits(tab)
    tab.tap("Hint")
    pause()
  }
}

test "on any upright screen, the reason that a stone stays fits beside Go back" {
  set_time_limit(120s)
  tab = open_phone("/?estuary=8")
  for _ in 0..2 { tap_space(tab, 4, 4) }
  wait(1s)
  tab.tap("Call the crossing")
  wait(1s)
  for _ in 0..2 {
    for _ in 0..2 { tap_space(tab, 1, 0) }
    wait(1s)
  }

  tab.tap("Hint")
  touch_space(tab, 4, 4)
  wait(2s)
  tab.finger_up()
  for (width, height) in upright_windows {
    tab.resize(width, height)
    expect tab.is_visible("Go back") and news(tab).ends_with("held Gran and Mom back.")
    expect_all_in_sight(tab, width, height)
    expect_news_fits(tab)
  }
}
