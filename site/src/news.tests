// Which message has the line of news.
import test_tabs { BrowserTab, css, wait }
import ./helpers { ask, delete_at, hover, news, open, pick, show_a_move, throw_at, tide }
import ./rules/grid { Column, Row }

with test_tabs

fn leave_picture(tab: BrowserTab) { tab.hover(css("h1")) }

fn right_click_at(tab: BrowserTab, column: Column, row: Row) {
  hover(tab, column, row)
  tab.right_click(css("#estuary"))
}

test "a hint gives way to a preview, and comes back when the aim goes" {
  tab = open("/?estuary=2")
  throw_at(tab, 3, 5)
  expect ask(tab) == "This can't be won now. Go back 1 move." and tab.is_visible("Go back")
  hover(tab, 2, 2)
  expect news(tab) == "The boulder will stand 4 marks above the water."
    and tab.is_visible("Go back")
  leave_picture(tab)
  expect news(tab) == "This can't be won now. Go back 1 move." and tab.is_visible("Go back")
}

test "a refusal outlasts the aim, and gives way to the hint once a rock is picked" {
  tab = open()
  _ = ask(tab)
  right_click_at(tab, 6, 6)
  expect news(tab) == "There's no stone there."
  leave_picture(tab)
  expect news(tab) == "There's no stone there."
  pick(tab, "cobble")
  expect news(tab) == "This can be won in 2 more throws."
}

test "a press while it's thinking hides the hint for good" {
  tab = open()
  tab.press("h")
  expect news(tab) == "Thinking…"
  tab.press("h")
  wait(6s)
  expect news(tab).starts_with("Pick a rock") and tab.count(css(".flag")) == 0
  expect tab.texts(css(".hint")) == ["Hint"] and ask(tab) == "This can be won in 2 more throws."
}

test "after a refusal, Undo brings back the preview and its ghost" {
  tab = open()
  throw_at(tab, 4, 3)
  right_click_at(tab, 6, 6)
  expect news(tab) == "There's no stone there." and tab.count(css(".ghost-rock")) == 0
  tab.press("u")
  expect tide(tab) == "Tide 0" and tab.count(css(".ghost-rock")) == 1
  expect news(tab) == "The cobble will stand 3 marks above the water."
  leave_picture(tab)
  expect news(tab) == "That's been taken back."
}

test "after a refusal, Restart brings back the opening words" {
  tab = open()
  throw_at(tab, 4, 3)
  delete_at(tab, 6, 6)
  tab.click("Restart")
  expect news(tab).starts_with("Pick a rock")
}

test "when the aim comes back, so does a shown throw, but not a refusal" {
  tab = open()
  advice = show_a_move(tab)
  tab.press("delete")
  expect news(tab) == "There's no stone there."
  tab.press("right")
  expect news(tab).starts_with("The cobble will")
  tab.press("left")
  expect news(tab) == advice and advice.starts_with("Throw a cobble")
}

test "a hint that arrives after a refusal takes the line from it" {
  tab = open()
  tab.press("h")
  delete_at(tab, 6, 6)
  expect news(tab) == "There's no stone there."
  wait(50ms)
  expect news(tab) == "This can be won in 2 more throws." and tab.count(css(".ghost-rock")) == 1
}
