// Taking back one stone with the keys, and what the page then shows.
import test_tabs { BrowserTab, css, wait }
import ./helpers {
  aim_at, ask, call_crossing, delete_at, height_at, news, open, pick, show_a_move, throw_at, tide,
}

with test_tabs

test "a held Delete takes just the top of a stack, and Backspace takes the next" {
  tab = open("/?estuary=4")
  for _ in 0..2 { throw_at(tab, 4, 3) }
  expect height_at(tab, 4, 3) == "+12"
  aim_at(tab, 4, 3)
  tab.key_down("delete")
  for _ in 0..3 {
    wait(500ms)
    tab.key_repeat("delete")
  }

  tab.key_up("delete")
  expect tide(tab) == "Tide 1" and height_at(tab, 4, 3) == "+4"
  expect news(tab) == "The cobble is back on the sandbank."
  expect tab.count(css(".ghost-rock")) == 0 and tab.count(css(".sight")) == 1
  tab.press("backspace")
  expect tide(tab) == "Tide 0" and height_at(tab, 4, 3) == "−7"
  expect news(tab) == "The boulder is back on the sandbank."
  tab.reload()
  expect tide(tab) == "Tide 0" and tab.is_disabled("Undo")
}

test "with no aim showing, Delete only brings back the last one" {
  tab = open()
  throw_at(tab, 4, 3)
  tab.press("delete")
  expect tide(tab) == "Tide 1" and tab.texts(css(".ghost-rock text")) == ["+14"]
  tab.press("delete")
  expect tide(tab) == "Tide 0"
}

test "with every rock thrown, the aim still shows and is read out" {
  tab = open()
  for column in [1, 2, 3, 4] { throw_at(tab, column, 0) }
  expect tab.count(css(".sight")) == 0
  aim_at(tab, 2, 0)
  expect tab.attribute(css(".sight"), "transform") == "translate(312 92)"
  expect tab.texts(css(".news .sr-only")) == ["Space 2 across, row 1."]
  tab.press("delete")
  expect tide(tab) == "Tide 3" and tab.texts(css(".rock .left")) == ["×1"]
}

test "a stone that a later move depends on stays, and the news says why" {
  tab = open("/?estuary=3")
  throw_at(tab, 6, 3)
  pick(tab, "slab")
  throw_at(tab, 4, 3)
  delete_at(tab, 6, 3)
  expect news(tab) == "That stone has to stay. A slab came to rest against it."
  expect tide(tab) == "Tide 2"

  for (number, row, why) in [
    (5, 2, "Mom and Uncle needed it to cross."),
    (8, 4, "Its throw raised the tide that held Gran and Mom back."),
  ] {
    tab.visit("/?estuary={number}")
    throw_at(tab, 4, row)
    call_crossing(tab)
    delete_at(tab, 4, row)
    expect news(tab) == "That stone has to stay. {why}" and tide(tab) == "Tide 1"
  }
}

test "a refusal has the news until the aim, the rock or the hint changes, and leaves the hint on" {
  tab = open("/?estuary=2")
  delete_at(tab, 3, 3)
  expect news(tab) == "There's no stone there."
  tab.press("r")
  expect news(tab).starts_with("The cobble will")
  tab.press("delete")
  tab.press("right")
  expect news(tab).starts_with("The cobble will")
  tab.press("delete")
  expect ask(tab) == "This can be won in 4 more throws."
  delete_at(tab, 3, 3)
  expect news(tab) == "There's no stone there." and tab.is_visible("Show a move")
}

test "taking a stone back hides a shown move, and the game stays helped through a reload" {
  tab = open()
  throw_at(tab, 1, 0)
  throw_at(tab, 4, 3)
  _ = show_a_move(tab)
  expect tab.count(css(".flag")) == 1
  delete_at(tab, 1, 0)
  expect tab.count(css(".flag")) == 0 and tide(tab) == "Tide 1"
  tab.reload()
  throw_at(tab, 8, 3)
  call_crossing(tab)
  expect tab.is_visible("Everyone crossed after 2 throws, with help.")
}

fn expect_delete_ignored(tab: BrowserTab) {
  before = tab.screen()
  for _ in 0..2 { tab.press("delete") }
  expect tab.screen() == before
}

test "Delete is ignored while a move plays out, and once the game is won or lost" {
  tab = open()
  throw_at(tab, 4, 3)
  for _ in 0..2 { tab.press("enter") }
  expect_delete_ignored(tab)
  wait(2s)
  throw_at(tab, 1, 0)
  throw_at(tab, 1, 0)
  call_crossing(tab)
  expect tab.is_visible("Cut off by the tide") and tide(tab) == "Tide 4"
  tab.press("left")
  expect_delete_ignored(tab)

  tab.click("Try again")
  for (column, row) in [(4, 3), (8, 3), (1, 0)] { throw_at(tab, column, row) }
  call_crossing(tab)
  expect tab.is_visible("Home and dry!")
  tab.press("left")
  expect_delete_ignored(tab)
}

test "of two tabs, taking a stone back counts as playing, and a refusal doesn't" {
  (one, two) = (open("/?estuary=1"), open("/?estuary=1"))
  for column in [4, 8] { throw_at(one, column, 3) }
  throw_at(two, 1, 0)
  delete_at(one, 6, 6)
  two.reload()
  expect height_at(two, 1, 0) == "+6"
  delete_at(one, 4, 3)
  two.reload()
  expect [height_at(two, 1, 0), height_at(two, 8, 3)] == ["−3", "+6"]
}
