// The rock in hand, and the walker whose rings show.
import test_tabs { css }
import ./helpers { in_hand, open, pick, throw_at }

with test_tabs

test "what was picked outlasts an Undo, but not a Restart" {
  tab = open("/?estuary=4")
  pick(tab, "cobble")
  tab.click(css(".member.gran"))
  for _ in 0..2 { throw_at(tab, 1, 0) }
  expect in_hand(tab) == "sandbank boulder"

  tab.click("Undo")
  expect in_hand(tab) == "sandbank cobble"
  expect tab.count(css(".next-step.gran")) > 0 and tab.count(css(".next-step.pip")) == 0

  tab.click("Restart")
  expect in_hand(tab) == "sandbank boulder"
  expect tab.count(css(".next-step.pip")) > 0 and tab.count(css(".next-step.gran")) == 0
}
