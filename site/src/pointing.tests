// Pointing at stones that stand high, and at the heights behind them.
import test_tabs { BrowserTab, css, wait }
import ./helpers { height_at, news, open, open_phone, pick, throw_at, tide, within }
import ./rules/grid { Column, Row }
import ./scene/camera { Point }

with test_tabs

fn label(column: Column, row: Row) -> Text { "[data-space='{column},{row}']" }

fn on_stack(tab: BrowserTab, column: Column, row: Row, piece: Str, part: F64) -> Point {
  within(tab, css(".stack-of-rocks:has({label(column, row)}) {piece}"), down: part)
}

fn expect_uncovered(tab: BrowserTab, column: Column, row: Row) {
  height = tab.bounding_box(css(label(column, row)))
  others = ".stack-of-rocks:not(:has({label(column, row)})) :is(.lump, text)"
  expect not tab.bounding_boxes(css(others)).any(box => box.overlaps(height))
}

// With a right-click on the large screen, and a held finger on the others.
fn take_back_at(tab: BrowserTab, pixel: Point, by_touch: Bool) {
  if by_touch {
    tab.finger_down(css(".game"), pixel.x, pixel.y)
    wait(1.2s)
    tab.finger_up()
  } else {
    tab.point_at(css(".game"), pixel.x, pixel.y)
    tab.right_click(css(".game"))
  }
}

test "a stacked cobble and the one behind it can each be read, and each be taken back" {
  set_time_limit(120s)
  (width, height) = each((1280, 760), (844, 390), (360, 640))
  by_touch = width < 1280
  tab = if by_touch { open_phone("/?estuary=4") } else { open("/?estuary=4") }
  for (piece, part) in [
    (".top", 0.05), (".top", 0.5), (".side", 0.75), (".side", 0.97), ("", 0.5),
  ] {
    tab.resize(1280, 760)
    for row in [3, 3, 2] { throw_at(tab, 2, Row(row)) }
    tab.resize(width, height)
    expect [height_at(tab, 2, 3), height_at(tab, 2, 2)] == ["+25", "+6"]
    expect_uncovered(tab, 2, 3)
    expect_uncovered(tab, 2, 2)
    if piece.is_empty() {
      take_back_at(tab, within(tab, css(label(2, 2)), down: part), by_touch)
      expect [tide(tab), height_at(tab, 2, 3), height_at(tab, 2, 2)] == ["Tide 2", "+26", "−2"]
    } else {
      take_back_at(tab, on_stack(tab, 2, 3, ".cobble {piece}", part), by_touch)
      expect [tide(tab), height_at(tab, 2, 3), height_at(tab, 2, 2)] == ["Tide 2", "+17", "+7"]
    }

    tab.click("Restart")
  }
}

// The Deep Channel, with a boulder on the high sand and a cobble just behind it.
fn with_boulder_before_cobble() -> BrowserTab {
  tab = open("/?estuary=4")
  pick(tab, "cobble")
  throw_at(tab, 2, 2)
  pick(tab, "boulder")
  throw_at(tab, 2, 3)
  tab
}

test "the far edge of a boulder's top is the boulder, and stays its space once it has gone" {
  set_time_limit(120s)
  tab = with_boulder_before_cobble()
  edge = on_stack(tab, 2, 3, ".top", 0.05)
  for report in ["The boulder is back on the sandbank.", "There's no stone there."] {
    take_back_at(tab, edge, false)
    expect news(tab) == report
    expect [tide(tab), height_at(tab, 2, 2), height_at(tab, 2, 3)] == ["Tide 1", "+8", "+6"]
  }
}

test "after a right-click, the next stone is picked though it's only a few pixels away" {
  set_time_limit(120s)
  tab = with_boulder_before_cobble()
  tab.resize(844, 390)
  take_back_at(tab, on_stack(tab, 2, 3, ".top", 0.05), false)
  take_back_at(tab, on_stack(tab, 2, 2, ".side", 0.9), false)
  expect news(tab) == "The cobble is back on the sandbank." and tide(tab) == "Tide 0"
}

test "the height behind a stack of three can be read, and a click on it throws there" {
  set_time_limit(120s)
  tab = open("/?estuary=1")
  for _ in 0..3 { throw_at(tab, 4, 3) }
  expect [height_at(tab, 4, 3), height_at(tab, 4, 2)] == ["+22", "−6"]
  expect_uncovered(tab, 4, 2)
  pixel = within(tab, css(label(4, 2)))
  tab.point_at(css(".game"), pixel.x, pixel.y)
  tab.pointer_down()
  tab.pointer_up()
  wait(2s)
  expect [height_at(tab, 4, 3), height_at(tab, 4, 2)] == ["+21", "+2"]
}
