import test_tabs { BrowserTab, css, wait }
import ./helpers { aim_at, height_at, news, open, tide }

with test_tabs

fn start_throw(tab: BrowserTab) {
  aim_at(tab, 4, 3)
  tab.press("enter")
}

test "the tide rises when the rock lands, and nothing else can be done while it's in the air" {
  tab = open()
  start_throw(tab)
  wait(400ms)
  expect tab.count(css(".thrown")) == 1 and tide(tab) == "Tide 0"
  for key in ["right", "enter", "c"] { tab.press(key) }
  wait(10s)
  expect tab.count(css(".thrown")) == 0 and tide(tab) == "Tide 1"
  expect tab.count(css(".member .ashore")) == 0
}

test "Undo stops a rock in the air" {
  tab = open()
  start_throw(tab)
  wait(400ms)
  tab.click("Undo")
  wait(2s)
  expect height_at(tab, 4, 3) == "−2" and tab.count(css(".thrown")) == 0
}

test "Restart in the middle of a crossing puts everyone back on the sandbank" {
  tab = open()
  home = tab.attribute(css(".figure.mom"), "transform")
  tab.click("Call the crossing")
  wait(1500ms)
  expect news(tab) == "Mom has first choice of route, and then Uncle."
  expect tab.attribute(css(".figure.mom"), "transform") != home
  tab.click("Restart")
  wait(8s)
  expect tab.attribute(css(".figure.mom"), "transform") == home
}

test "with reduced motion, a crossing is over almost at once" {
  tab = open()
  tab.set_reduced_motion(true)
  tab.click("Call the crossing")
  wait(500ms)
  expect tab.count(css(".member .ashore")) == 2
}
