import test_tabs { css, role }
import ./helpers { open, play_solution, throw_at, tide }

with test_tabs

test "choosing an estuary opens it afresh, but choosing the open one keeps its game" {
  tab = open()
  throw_at(tab, 4, 3)
  tab.click("Estuaries")
  tab.click(css(".atlas li:nth-child(1) a"))
  expect tide(tab) == "Tide 1" and tab.count(role(:dialog)) == 0
  tab.click("Estuaries")
  tab.click(css(".atlas li:nth-child(3) a"))
  expect tab.texts(css("h1")) == ["Skimming"] and tide(tab) == "Tide 0"
}

test "an address that makes no sense opens the first estuary" {
  tab = open("/?estuary={each("0", "10", "-1", "x", "")}")
  expect tab.texts(css("h1")) == ["First Stones"]
}

test "every estuary can be won from the page" {
  set_time_limit(120s)
  for at, level in levels.all {
    tab = open("/?estuary={at + 1}")
    play_solution(tab, level)
    expect tab.is_visible(role(:img, "3 of 3 stars"))
    tab.close()
  }
}
