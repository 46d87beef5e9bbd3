// What shows on an upright screen, without scrolling.
import test_tabs { BrowserTab, css, open_blank_tab, wait }
import ./helpers { news, tide }
import ./rules/grid { Column, Row, cell_at }
import ./rules/levels
import ./scene/camera { Camera }

with test_tabs

fn open_phone(address: Str) -> BrowserTab {
  tab = open_blank_tab()
  tab.add_touch_screen()
  tab.set_reduced_motion(true)
  tab.resize(360, 640)
  tab.visit(address)
  tab
}

fn tap_space(tab: BrowserTab, column: Column, row: Row) {
  point = Camera.tall.middle(cell_at(column, row))
  tab.finger_down(css("#estuary"), point.x, point.y)
  tab.finger_up()
}

fn expect_on_screen(tab: BrowserTab, parts: Str, width: Int, height: Int) {
  for box in tab.bounding_boxes(css(parts)) {
    expect 0.0 <= box.x and box.x + box.width <= F64(width)
    expect 0.0 <= box.y and box.y + box.height <= F64(height)
  }
}

test "at 360 by 640, a call, a throw and an Undo need no scrolling" {
  set_time_limit(120s)
  number = each(9, 3, 5)
  tab = open_phone("/?estuary={number}")
  expect_on_screen(tab, "button", 360, 640)

  // Only in Spring Tide can anyone cross at once, and Skimming has no boulder.
  if number == 9 { tab.tap("Call the crossing") }
  wait(1s)
  expect tab.count(css(".member .ashore")) == if number == 9 { 2 } else { 0 }
  expect_on_screen(tab, "button", 360, 640)

  tab.tap(css("[data-rock='sandbank {if number == 3 { "slab" } else { "boulder" }}']"))
  for _ in 0..2 {
    tap_space(tab, 2, 4)
    expect_on_screen(tab, "button", 360, 640)
  }

  wait(1s)
  expect tide(tab) == "Tide 1"
  expect_on_screen(tab, "button", 360, 640)
  tab.tap("Undo")
  expect tide(tab) == "Tide 0"
  expect_on_screen(tab, "button", 360, 640)
}

// Phones and tablets, and the tightest window on each side of each change in the layout.
const upright_windows = [
  (360, 640), (375, 667), (360, 780), (360, 781), (390, 781), (412, 915), (639, 640), (700, 701),
  (701, 702), (701, 781), (701, 900), (701, 901), (701, 1001), (768, 1024), (861, 862), (900, 901),
  (961, 962), (1001, 1002), (1241, 1242),
]

fn expect_all_in_sight(tab: BrowserTab, width: Int, height: Int) {
  expect_on_screen(tab, ".game, button, .tip, .gauge, #estuary, [data-space], .news", width, height)

  // A line that's 13 pixels high is in type of 11 or 12.
  for box in tab.bounding_boxes(css("[data-space]")) { expect box.height >= 12.9 }
}

test "on any upright screen from 360 by 640, all of every estuary shows, with legible heights" {
  set_time_limit(120s)
  number = each(0..=levels.all.size)
  tab = open_phone(if number == 0 { "/?wild=42" } else { "/?estuary={number}" })
  for (width, height) in upright_windows {
    tab.resize(width, height)
    expect_all_in_sight(tab, width, height)
  }
}

test "on any upright screen, the picture keeps still while a finger aims and throws" {
  set_time_limit(120s)
  tab = open_phone("/?estuary=9")
  tab.tap(css("[data-rock='sandbank slab']"))
  for (width, height) in upright_windows {
    tab.resize(width, height)
    picture = tab.bounding_box(css("#estuary"))

    // These have short news, and then the longest that a charted estuary opens with.
    for (column, row) in [(1, 6), (11, 1), (11, 1)] {
      expect tide(tab) == "Tide 0"
      tap_space(tab, column, row)
      expect tab.bounding_box(css("#estuary")) == picture
      bar = tab.bounding_box(css(".news"))
      for box in tab.bounding_boxes(css(".news > :not(.sr-only)")) {
        expect bar.y <= box.y and box.y + box.height <= bar.y + bar.height
      }
    }

    wait(1s)
    expect news(tab).contains("awash") and tab.bounding_box(css("#estuary")) == picture
    expect_all_in_sight(tab, width, height)
    tab.tap("Undo")
  }
}
