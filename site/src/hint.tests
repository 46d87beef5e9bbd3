import test_tabs { css, role, wait }
import ./helpers {
  aim_at, ask, call_crossing, choose, height_at, listed, lose_first_stones, news, open, throw_at,
  tide,
}

with test_tabs

test "the first press counts down to the call, and costs no star" {
  tab = open()
  expect ask(tab) == "This can be won in 2 more throws." and tab.count(css(".flag")) == 0
  throw_at(tab, 4, 3)
  expect news(tab).starts_with("The tide rose")
  expect ask(tab) == "This can be won in 1 more throw."
  throw_at(tab, 8, 3)
  expect ask(tab) == "Everyone left can cross. Call the crossing."
  expect ask(tab).starts_with("The tide rose")

  tab.click("Call the crossing")
  expect tab.is_disabled("Hint")
  wait(8s)
  tab.press("h")
  expect tab.is_disabled("Hint") and news(tab).ends_with("crossed.")
  expect tab.is_visible(role(:img, "3 of 3 stars")) and listed(tab, 1) == ("Best 2 · par 2", 3)
}

type Change = throw | call | undo | restart | reload | open_other

test "any change of game hides the hint, and an answer that was on its way never shows" {
  set_time_limit(120s)
  (change, is_answered) = (each(Change.all), each(false, true))
  tab = open()
  throw_at(tab, 4, 3)
  tab.press("h")
  if is_answered { wait(50ms) }
  expect news(tab) == if is_answered { "This can be won in 1 more throw." } else { "Thinking…" }
  match change {
    :throw => for key in ["left", "enter"] { tab.press(key) }
    :call => tab.press("c")
    :undo => tab.press("u")
    :restart => tab.click("Restart")
    :reload => tab.reload()
    :open_other => choose(tab, 2)
  }

  for pause in [0ms, 50ms, 8s] {
    wait(pause)
    expect not news(tab).starts_with("Thi") and tab.attribute("Hint", "aria-pressed") == "false"
  }
}

test "a hint counts a rock that's still in the air" {
  tab = open()
  aim_at(tab, 4, 3)
  tab.press("enter")
  tab.click("Hint")
  wait(50ms)
  expect news(tab) == "This can be won in 1 more throw." and tide(tab) == "Tide 0"
  wait(2s)
  expect news(tab) == "This can be won in 1 more throw." and tide(tab) == "Tide 1"
}

test "an answer doesn't disturb an aim, and a new aim has the news again" {
  tab = open()
  tab.press("h")
  aim_at(tab, 4, 3)
  wait(50ms)
  expect news(tab) == "This can be won in 2 more throws."
  expect tab.texts(css(".ghost-rock text")) == ["+6"]
  tab.press("right")
  expect news(tab).starts_with("The cobble will stand 7 marks")
}

test "Go back does what its Undos would, and that's what is kept" {
  tab = open("/?estuary=2")
  throw_at(tab, 2, 2)
  throw_at(tab, 3, 5)
  throw_at(tab, 6, 2)
  expect not tab.is_visible("Go back")
  expect ask(tab) == "This can't be won now. Go back 2 moves."
  aim_at(tab, 5, 5)
  tab.click("Go back")
  expect tide(tab) == "Tide 1" and not tab.is_visible("Go back")
  tab.reload()
  expect tide(tab) == "Tide 1" and height_at(tab, 2, 2) == "+5"
  expect ask(tab) == "This can be won in 3 more throws." and not tab.is_visible("Go back")
}

test "a second press in a lost game hides the hint, and its button" {
  tab = open("/?estuary=8")
  call_crossing(tab)
  expect ask(tab) == "This can't be won now. Go back 1 move." and tab.is_visible("Go back")
  expect ask(tab).ends_with("stayed behind.") and not tab.is_visible("Go back")
}

test "a family that's cut off can go back, whether or not a hint has said how far" {
  tab = open()
  lose_first_stones(tab)
  expect tab.is_visible("Cut off by the tide") and not tab.screen().contains("moves")
  if each(false, true) { expect ask(tab) == "This can't be won now. Go back 3 moves." }
  tab.click("Go back")
  wait(50ms)
  expect tide(tab) == "Tide 2" and news(tab) == "That's been taken back."
  expect tab.texts(css(".rock .left")) == ["×2"] and tab.count(css(".member .ashore")) == 0
  expect ask(tab) == "This can be won in 2 more throws."
}

test "an Undo cancels a Go back that's still being worked out" {
  tab = open()
  lose_first_stones(tab)
  tab.click("Go back")
  expect news(tab) == "Thinking…"
  tab.press("u")
  wait(1s)
  expect tide(tab) == "Tide 4"
}
