import test_tabs { css, open_blank_tab, role }
import time
import ./helpers { open, play_solution, results_key, throw_at, tide }
import ./rules/wild

with test_tabs

test "choosing an unplayed estuary opens it afresh, but choosing the open one keeps its game" {
  tab = open()
  throw_at(tab, 4, 3)
  tab.click("Estuaries")
  tab.click(css(".atlas li:nth-child(1) a"))
  expect tide(tab) == "Tide 1" and tab.count(role(:dialog)) == 0
  tab.click("Estuaries")
  tab.click(css(".atlas li:nth-child(3) a"))
  expect tab.texts(css("h1")) == ["Skimming"] and tide(tab) == "Tide 0"
}

test "an address that makes no sense opens the first estuary" {
  tab = open("/?{each("estuary=0", "estuary=10", "estuary=x", "wild=-1", "wild=99999999999")}")
  expect tab.texts(css("h1")) == ["First Stones"]
}

test "every estuary can be won from the page" {
  set_time_limit(300s)
  for at, level in levels.all {
    tab = open("/?estuary={at + 1}")
    play_solution(tab, level)
    expect tab.is_visible(role(:img, "3 of 3 stars"))
    tab.close()
  }
}

test "a wild estuary is the same for anyone who has its address, and keeps its own best" {
  tab = open("/?wild=42")
  expect tab.texts(css("h1")) == [wild.level(42).title]
  play_solution(tab, wild.level(42))
  expect tab.is_visible(role(:img, "3 of 3 stars"))
  expect (tab.stored(:local, results_key) else "").contains("wild=42")
  tab.click("Next estuary")
  expect tab.address().contains("?wild=")
    and not tab.address().ends_with("=42")
    and tide(tab) == "Tide 0"
}

test "today's tide is numbered by the date" {
  tab = open_blank_tab()
  tab.set_time_zone("UTC")
  tab.visit("/")
  tab.click("Estuaries")
  tab.click(css(".atlas li:nth-child(10) a"))
  expect tab.address().ends_with("?wild={"{time.date(Clock.now())}".replace("-", "")}")
}

test "once every charted estuary has been crossed, a bare address leads to today's" {
  tab = open()
  best = List.filled_by(9, at => "\"estuary={at + 1}\":9").join(",")
  tab.store(:local, results_key, "\{\"best\":\{{best}}}")
  tab.visit("/")
  expect tab.address().contains("?wild=2027")
}
