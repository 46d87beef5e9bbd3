import test_tabs { css }
import ./helpers { aim_at, news, open, pick, throw_at }

with test_tabs

test "the heap on the sandbank loses the rock that was thrown" {
  tab = open("/?estuary=4")
  pick(tab, "slab")
  throw_at(tab, 2, 0)
  expect ["boulder", "cobble", "slab"].map(rock => tab.count(css(".heap.sandbank .{rock}")))
    == [1, 2, 1]
}

test "a stack shows just the rocks that are out of the water" {
  tab = open("/?estuary=4")
  pick(tab, "cobble")
  throw_at(tab, 6, 3)
  expect tab.count(css(".sunken .cobble")) == 1

  pick(tab, "slab")
  throw_at(tab, 6, 3)
  expect tab.count(css(".stack-of-rocks .cobble")) == 0
    and tab.count(css(".stack-of-rocks .slab")) == 1

  // The new cobble stands on the slab, whose top is three marks up in a stack of 12 that's drawn 23
  // high.
  pick(tab, "cobble")
  throw_at(tab, 6, 3)
  lift = tab.attribute(css(".stack-of-rocks g:has(> .cobble)"), "transform") else ""
  expect lift.starts_with("translate(0 -5.75")
}

test "the pale patches are the spaces that the rock in hand can reach" {
  tab = open("/?estuary=2")

  // A boulder reaches all of columns 1 and 2, six spaces of the third and five of the fourth.
  expect tab.count(css(".in-reach")) == 25
}

test "a slab's ghost is drawn where it will stop" {
  tab = open("/?estuary=3")
  pick(tab, "slab")
  aim_at(tab, 7, 4)

  // That's column 10 and row 5.
  expect tab.attribute(css(".ghost-rock"), "transform") == "translate(888 387)"
}

test "a throw that would drown someone's route says so, before and after" {
  tab = open("/?estuary=9")
  aim_at(tab, 1, 0)
  expect news(tab)
    == "The boulder will stand 5 marks above the water. Mom and Uncle would be cut off."
  throw_at(tab, 1, 0)
  expect news(tab).ends_with("Mom and Uncle can no longer cross.") and tab.count(css(".trail")) == 0
}

test "sand that's level with the tide is drawn as water" {
  tab = open()
  throw_at(tab, 1, 0)
  throw_at(tab, 1, 0)

  // These are the hues of damp sand, and of the shallowest water.
  expect (tab.attribute(css(".shoreline"), "fill") else "").starts_with("hsl(39 ")
  expect (tab.attribute(css(".sheet:has(+ .shoreline)"), "fill") else "").starts_with("hsl(165 ")
}
