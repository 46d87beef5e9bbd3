// The rings that the page draws. rules/headway.tests has the rule behind them.
import test_tabs { BrowserTab, css }
import ./helpers { delete_at, open, pick, throw_at, waste_rocks }

with test_tabs

fn is_solid(tab: BrowserTab, space: Str) -> Bool {
  expect tab.count(css("[data-ring='{space}']")) == 1
  tab.count(css(".dashed[data-ring='{space}']")) == 0
}

test "the rings show where a stone would help Pip, or whoever is picked" {
  tab = open()
  expect tab.count(css(".next-step.pip")) == 11
  tab.click(css(".member.gran"))
  expect tab.count(css(".next-step.pip")) == 0 and tab.count(css(".next-step.gran")) > 0
}

test "no ring is a step from a stone that the next throw will drown" {
  tab = open("/?estuary=7")
  tab.click(css(".member.mom"))

  // Mom can get to the cobble at 4,3, but it's only one mark up. So she needs a stone within four
  // spaces of the sandbank, and those columns have 28.
  expect tab.count(css(".next-step.mom")) == 28
}

test "a ring is dashed where the rock in hand would lie awash" {
  tab = open("/?estuary=2")
  throw_at(tab, 2, 2)
  pick(tab, "cobble")
  expect is_solid(tab, "4,2") and not is_solid(tab, "4,1")
  pick(tab, "boulder")
  expect is_solid(tab, "4,2") and is_solid(tab, "4,1")
}

test "a ring is dashed where the rock in hand would skid past, or fall short" {
  tab = open("/?estuary=3")
  expect is_solid(tab, "3,3")
  pick(tab, "slab")
  expect not is_solid(tab, "3,3")

  tab.visit("/?estuary=5")
  pick(tab, "cobble")
  throw_at(tab, 2, 1)
  expect is_solid(tab, "4,0")
  pick(tab, "boulder")
  expect is_solid(tab, "4,1") and not is_solid(tab, "4,0")
}

test "a space that's no farther across has a ring, if a stone there leads on to the shore" {
  tab = open("/?estuary=6")
  tab.click(css(".member.mom"))
  pick(tab, "cobble")
  expect tab.count(css(".next-step.mom")) == 20 and is_solid(tab, "6,4") and is_solid(tab, "6,5")
}

test "a space has a ring if a stone there leads on to an old one" {
  tab = open("/?wild=20270120")
  pick(tab, "cobble")
  expect tab.count(css(".next-step.pip")) == 8
  for space in ["2,2", "2,3", "2,4", "3,4", "3,5", "3,6", "4,5", "4,6"] {
    expect is_solid(tab, space)
  }
}

test "a space has no ring if a stone there leads only where the walker can get already" {
  tab = open("/?estuary=1")
  expect tab.count(css(".next-step.pip")) == 11
  expect [0, 1, 2].all(column => tab.count(css("[data-ring^='{column},']")) == 0)
}

test "with no rock in hand every ring is dashed, until a stone is taken back" {
  tab = open()
  waste_rocks(tab, 3)
  expect tab.count(css(".next-step.pip")) == 8 and tab.count(css(".next-step.dashed")) == 0

  waste_rocks(tab, 1)
  expect tab.count(css(".next-step.pip")) == 9
  for space in ["2,0", "2,1", "2,2", "2,3", "2,4", "2,5", "2,6", "3,0", "3,1"] {
    expect not is_solid(tab, space)
  }

  delete_at(tab, 1, 0)
  expect tab.count(css(".next-step.pip")) == 8 and tab.count(css(".next-step.dashed")) == 0
}
