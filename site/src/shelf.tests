import test_tabs { BrowserTab, css, wait }
import ./helpers { aim_at, call_crossing, choose, height_at, news, open, pick, throw_at, tide }

with test_tabs

const welcome = "Carrying on where you left off."

fn states(tab: BrowserTab) -> List<Text> { tab.texts(css(".member .state")) }

test "a game comes back after a reload, and what's been undone stays undone" {
  tab = open("/?estuary=2")
  throw_at(tab, 2, 2)
  throw_at(tab, 4, 2)
  tab.reload()
  expect tide(tab) == "Tide 2" and news(tab) == welcome and tab.address() == "/?estuary=2"
  expect [height_at(tab, 2, 2), height_at(tab, 4, 2)] == ["+4", "+4"]
  expect tab.texts(css(".rock .left")) == ["×0", "×3"]

  tab.click("Undo")
  tab.reload()
  expect tide(tab) == "Tide 1" and height_at(tab, 2, 2) == "+5"
  tab.click("Undo")
  expect tide(tab) == "Tide 0" and tab.is_disabled("Undo")
  tab.reload()
  expect tide(tab) == "Tide 0" and news(tab).starts_with("Pick a rock")
}

test "each estuary keeps its own game through Back and Forward, and Restart clears just one" {
  tab = open("/?estuary=5")
  throw_at(tab, 4, 2)
  call_crossing(tab)
  choose(tab, 1)
  expect news(tab).starts_with("Pick a rock")
  throw_at(tab, 4, 3)

  tab.back()
  expect tide(tab) == "Tide 1" and height_at(tab, 4, 2) == "+10" and news(tab) == welcome
  expect states(tab) == ["No route", "No route", "Ashore", "Ashore"]
  expect tab.count(css("[data-rock^=shore]:not(:disabled)")) == 2

  tab.click("Restart")
  expect news(tab).starts_with("Pick a rock")
  tab.forward()
  expect tide(tab) == "Tide 1" and height_at(tab, 4, 3) == "+6"
  tab.back()
  expect tab.texts(css("h1")) == ["The Far Pile"] and tide(tab) == "Tide 0"
}

test "a rock that was in the air comes back where it lands, with nothing to wait for" {
  tab = open("/?estuary=3")
  pick(tab, "slab")
  aim_at(tab, 7, 4)
  tab.press("enter")
  wait(300ms)
  expect tab.count(css(".thrown")) == 1
  tab.reload()
  expect tide(tab) == "Tide 1" and height_at(tab, 10, 5) == "+4"
  expect tab.count(css(".stack-of-rocks .slab")) == 1 and tab.count(css(".thrown")) == 0
  throw_at(tab, 4, 3)
  expect tide(tab) == "Tide 2"
}

fn call_a_win(tab: BrowserTab) {
  throw_at(tab, 4, 3)
  throw_at(tab, 8, 3)
  tab.click("Call the crossing")
  wait(500ms)
}

fn first_best(tab: BrowserTab) -> Text {
  tab.click("Estuaries")
  best = tab.texts(css(".atlas small"))[0]
  tab.click("Close")
  best
}

test "a won game isn't kept, even while the family is crossing, but its result is" {
  tab = open()
  call_a_win(tab)
  tab.reload()
  expect tab.texts(css("h1")) == ["First Stones"] and tide(tab) == "Tide 0"
  expect first_best(tab) == "Best 2 · par 2"
}

test "undoing the winning call keeps the game again, and the result too" {
  tab = open()
  call_a_win(tab)
  tab.click("Undo")
  tab.reload()
  expect tide(tab) == "Tide 2" and states(tab) == List.filled(4, "Can cross")
  tab.click("Restart")
  expect first_best(tab) == "Best 2 · par 2"
}

fn lose(tab: BrowserTab) {
  for _ in 0..4 { throw_at(tab, 1, 0) }
  call_crossing(tab)
}

test "a lost game comes back with its result, and can be taken back" {
  tab = open()
  lose(tab)
  tab.reload()
  expect tab.is_visible("Cut off by the tide")
  tab.click("Take that back")
  expect tide(tab) == "Tide 4" and states(tab) == ["No route", "No route", "Can cross", "Can cross"]
}

test "Try again clears a lost game" {
  tab = open()
  lose(tab)
  tab.click("Try again")
  tab.reload()
  expect tide(tab) == "Tide 0" and tab.count(css(".ending")) == 0
}
