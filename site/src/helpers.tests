// Steps and questions that the page tests share.
import test_tabs { BrowserTab, css, open_blank_tab, wait }
import ./rules/grid { Column, Row, cell_at }
import ./rules/level { Level }
import ./scene/camera { Camera, Point }

// The sound is off, since a test that makes any has to run in Chromium.
pub fn open(address: Str = "/") -> BrowserTab {
  tab = open_blank_tab()
  tab.resize(1280, 760)
  tab.visit(address)
  tab.store(:local, "stones-before-the-tide-muted", "true")
  tab.set_frame_rate(10)
  tab
}

pub fn open_phone(address: Str) -> BrowserTab {
  tab = open_blank_tab()
  tab.add_touch_screen()
  tab.set_reduced_motion(true)
  tab.resize(360, 640)
  tab.visit(address)
  tab
}

pub fn touch_space(tab: BrowserTab, column: Column, row: Row, finger: Int = 1) {
  point = Camera.tall.middle(cell_at(column, row))
  tab.finger_down(css("#estuary"), point.x, point.y, finger: finger)
}

pub fn tap_space(tab: BrowserTab, column: Column, row: Row) {
  touch_space(tab, column, row)
  tab.finger_up()
}

pub fn hover(tab: BrowserTab, column: Column, row: Row) {
  point = Camera.wide.middle(cell_at(column, row))
  tab.point_at(css("#estuary"), point.x, point.y)
}

// The keys work in the simulated browser, which is much quicker than the one that a pointer needs.
pub fn aim_at(tab: BrowserTab, column: Column, row: Row) {
  tab.press("left")
  words = tab.texts(css(".news .sr-only"))
    .join("")
    .replace(".", "")
    .words()
    .list()
    .map(word => word.to_int())
  [_, some(now_column), _, _, some(now_row)] = words else panic("the aim wasn't announced")
  press_times(tab, column - now_column, "right", "left")
  press_times(tab, row + 1 - now_row, "down", "up")
}

fn press_times(tab: BrowserTab, times: Int, forward: Str, backward: Str) {
  for _ in 0..times.abs() {
    tab.press(if times > 0 { forward } else { backward })
  }
}

pub fn throw_at(tab: BrowserTab, column: Column, row: Row) {
  aim_at(tab, column, row)
  tab.press("enter")
  wait(2s)
}

pub fn delete_at(tab: BrowserTab, column: Column, row: Row) {
  aim_at(tab, column, row)
  tab.press("delete")
}

pub fn pick(tab: BrowserTab, rock: Str) { tab.click(css("[data-rock='sandbank {rock}']")) }

pub fn in_hand(tab: BrowserTab) -> Text? {
  tab.attribute(css(".rock[aria-pressed=true]"), "data-rock")
}

// Opens a charted estuary from the list.
pub fn choose(tab: BrowserTab, number: Int) {
  tab.click("Estuaries")
  tab.click(css(".atlas li:nth-child({number}) a"))
}

// Any crossing is over in eight seconds.
pub fn call_crossing(tab: BrowserTab, watch: Duration = 8s) {
  tab.click("Call the crossing")
  wait(watch)
}

// In First Stones, these two cobbles give everyone a route.
pub fn bridge_first_stones(tab: BrowserTab) {
  for column in [4, 8] { throw_at(tab, column, 3) }
}

pub fn win_first_stones(tab: BrowserTab, watch: Duration = 8s) {
  bridge_first_stones(tab)
  call_crossing(tab, watch: watch)
}

// Throws into a corner, which helps nobody.
pub fn waste_rocks(tab: BrowserTab, count: Int) {
  for _ in 0..count { throw_at(tab, 1, 0) }
}

pub fn lose_first_stones(tab: BrowserTab) {
  waste_rocks(tab, 4)
  call_crossing(tab)
}

pub fn height_at(tab: BrowserTab, column: Column, row: Row) -> Text {
  tab.texts(css("[data-space='{column},{row}']")).join("")
}

pub fn news(tab: BrowserTab) -> Text { tab.texts(css(".news span:not(.sr-only)")).join("") }
pub fn tide(tab: BrowserTab) -> Text { tab.texts(css(".gauge strong")).join("") }

pub fn play_solution(tab: BrowserTab, level: Level) {
  for move in level.solution {
    match move {
      :throw(throw) => {
        tab.click(css("[data-rock='{throw.from.name} {throw.rock.name}']"))
        throw_at(tab, throw.aim.column, throw.aim.row)
      }
      :call => call_crossing(tab)
    }
  }

  call_crossing(tab)
}

// After a click on Hint, or one that closes something, another in the same place needs this first.
pub fn pause() { wait(1s) }

// Presses Hint, and gives the news once there's been time to think.
pub fn ask(tab: BrowserTab) -> Text {
  tab.click("Hint")
  pause()
  news(tab)
}

// What the list of estuaries says of a charted one, and its stars.
pub fn listed(tab: BrowserTab, number: Int) -> (Text, Int) {
  tab.click("Estuaries")
  entry = ".atlas li:nth-child({number})"
  found = (tab.texts(css("{entry} small")).join(""), tab.count(css("{entry} .earned")))
  tab.click("Close")
  pause()
  found
}

// Presses Hint twice, and gives the news.
pub fn show_a_move(tab: BrowserTab) -> Text {
  _ = ask(tab)
  tab.click("Show a move")
  pause()
  news(tab)
}

// The pixel that's so far across and down something, from 0 at its top left corner to 1.
pub fn within(tab: BrowserTab, target: Str, across: F64 = 0.5, down: F64 = 0.5) -> Point {
  box = tab.bounding_box(target)
  Point { x: box.x + box.width * across, y: box.y + box.height * down }
}

// What players' browsers already hold. It's spelled out, and takes nothing from the page's code, so
// that a change to a stored form fails a test.
pub const results_key = "stones-before-the-tide"
pub const first_stones_key = game_key("estuary=1")

pub fn game_key(estuary: Str) -> Text { "stones-before-the-tide-game/{estuary}" }

pub fn kept_cobble(column: Int, row: Int) -> Text {
  `{"throw":{"from":"sandbank","rock":"cobble","aim":{"column":COLUMN,"row":ROW}}}`
    .replace("COLUMN", "{column}")
    .replace("ROW", "{row}")
}

// It has no "is_helped", like a game that was kept before there was help.
pub fn kept_game(moves: [Text]) -> Text { `{"serial":1,"moves":[` + moves.join(",") + "]}" }
