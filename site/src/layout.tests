// What shows on an upright screen, without scrolling.
import test_tabs { BrowserTab, css, open_blank_tab, wait }
import ./helpers { tide }
import ./rules/grid { Column, Row, cell_at }
import ./scene/camera { Camera }

with test_tabs

fn open_phone(address: Str) -> BrowserTab {
  tab = open_blank_tab()
  tab.add_touch_screen()
  tab.set_reduced_motion(true)
  tab.resize(360, 640)
  tab.visit(address)
  tab
}

fn tap_space(tab: BrowserTab, column: Column, row: Row) {
  point = Camera.tall.middle(cell_at(column, row))
  tab.finger_down(css("#estuary"), point.x, point.y)
  tab.finger_up()
}

fn expect_on_screen(tab: BrowserTab, parts: Str, width: Int, height: Int) {
  for box in tab.bounding_boxes(css(parts)) {
    expect 0.0 <= box.x and box.x + box.width <= F64(width)
    expect 0.0 <= box.y and box.y + box.height <= F64(height)
  }
}

test "at 360 by 640, a call, a throw and an Undo need no scrolling" {
  set_time_limit(120s)
  number = each(9, 3, 5)
  tab = open_phone("/?estuary={number}")
  expect_on_screen(tab, "button", 360, 640)

  // Only in Spring Tide can anyone cross at once, and Skimming has no boulder.
  if number == 9 { tab.tap("Call the crossing") }
  wait(1s)
  expect tab.count(css(".member .ashore")) == if number == 9 { 2 } else { 0 }
  expect_on_screen(tab, "button", 360, 640)

  tab.tap(css("[data-rock='sandbank {if number == 3 { "slab" } else { "boulder" }}']"))
  for _ in 0..2 {
    tap_space(tab, 2, 4)
    expect_on_screen(tab, "button", 360, 640)
  }

  wait(1s)
  expect tide(tab) == "Tide 1"
  expect_on_screen(tab, "button", 360, 640)
  tab.tap("Undo")
  expect tide(tab) == "Tide 0"
  expect_on_screen(tab, "button", 360, 640)
}
