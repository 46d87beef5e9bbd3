import test_tabs { css }
import ./helpers { call_crossing, news, open, throw_at }

with test_tabs

test "the roster and the trails say who can cross, and a call takes just those" {
  tab = open()
  expect tab.texts(css(".member .who"))
    == ["Pip stride 2", "Gran stride 3", "Mom stride 4", "Uncle stride 5"]
  expect tab.texts(css(".member .state")) == ["No route", "No route", "Can cross", "Can cross"]
  expect tab.count(css(".trail")) == 2 and tab.count(css(".trail.mom")) == 1

  call_crossing(tab)
  expect tab.texts(css(".member .state")) == ["No route", "No route", "Ashore", "Ashore"]
  expect news(tab) == "Mom and Uncle crossed. Pip and Gran had no route, and stayed behind."
  expect tab.count(css(".trail")) == 0 and tab.is_disabled("Call the crossing")
}

test "Pip's trail goes by the stones that were thrown" {
  tab = open()
  throw_at(tab, 4, 3)
  throw_at(tab, 8, 3)

  // Columns 4 and 8 are drawn at 456 and 744, and the stones stand five marks above row 3.
  trail = tab.attribute(css(".trail.pip .line"), "d") else ""
  expect trail.contains("M456 256Q") and trail.contains("M744 256Q")
  expect trail.split('Q').list().size == 7
}

test "a rock that can't be thrown says why" {
  tab = open("/?estuary=8")
  boulder = css("[data-rock='sandbank boulder'] .detail")
  far_boulder = css("[data-rock='shore boulder'] .detail")
  expect tab.texts(boulder) == ["flies 4"] and tab.texts(far_boulder) == ["Nobody there"]
  call_crossing(tab)
  expect tab.texts(boulder) == ["Too heavy for Pip"] and tab.texts(far_boulder) == ["flies 4"]
}
