import test_tabs { BrowserTab, css, role, wait }
import ./helpers {
  aim_at, call_crossing, choose, first_stones_key, game_key, height_at, kept_cobble, kept_game,
  lose_first_stones, news, open, pick, results_key, throw_at, tide, win_first_stones,
}

with test_tabs

const welcome = "Carrying on where you left off."

fn states(tab: BrowserTab) -> List<Text> { tab.texts(css(".member .state")) }

test "a game comes back after a reload, and what's been undone stays undone" {
  tab = open("/?estuary=2")
  throw_at(tab, 2, 2)
  throw_at(tab, 4, 2)
  tab.reload()
  expect tide(tab) == "Tide 2" and news(tab) == welcome and tab.address() == "/?estuary=2"
  expect [height_at(tab, 2, 2), height_at(tab, 4, 2)] == ["+4", "+4"]
  expect tab.texts(css(".rock .left")) == ["×0", "×3"]

  tab.click("Undo")
  tab.reload()
  expect tide(tab) == "Tide 1" and height_at(tab, 2, 2) == "+5"
  tab.click("Undo")
  expect tide(tab) == "Tide 0" and tab.is_disabled("Undo")
  tab.reload()
  expect tide(tab) == "Tide 0" and news(tab).starts_with("Pick a rock")
}

test "each estuary keeps its own game through Back and Forward, and Restart clears just one" {
  tab = open("/?estuary=5")
  throw_at(tab, 4, 2)
  call_crossing(tab)
  choose(tab, 1)
  expect news(tab).starts_with("Pick a rock")
  throw_at(tab, 4, 3)

  tab.back()
  expect tide(tab) == "Tide 1" and height_at(tab, 4, 2) == "+10" and news(tab) == welcome
  expect states(tab) == ["No route", "No route", "Ashore", "Ashore"]
  expect tab.count(css("[data-rock^=shore]:not(:disabled)")) == 2

  tab.click("Restart")
  expect news(tab).starts_with("Pick a rock")
  tab.forward()
  expect tide(tab) == "Tide 1" and height_at(tab, 4, 3) == "+6"
  tab.back()
  expect tab.texts(css("h1")) == ["The Far Pile"] and tide(tab) == "Tide 0"
}

test "a rock that was in the air comes back where it lands, with nothing to wait for" {
  tab = open("/?estuary=3")
  pick(tab, "slab")
  aim_at(tab, 7, 4)
  tab.press("enter")
  wait(300ms)
  expect tab.count(css(".thrown")) == 1
  tab.reload()
  expect tide(tab) == "Tide 1" and height_at(tab, 10, 5) == "+4"
  expect tab.count(css(".stack-of-rocks .slab")) == 1 and tab.count(css(".thrown")) == 0
  throw_at(tab, 4, 3)
  expect tide(tab) == "Tide 2"
}

fn first_best(tab: BrowserTab) -> Text {
  tab.click("Estuaries")
  best = tab.texts(css(".atlas small"))[0]
  tab.click("Close")
  best
}

test "a won game isn't kept, even while the family is crossing, but its result is" {
  tab = open()
  win_first_stones(tab, watch: 500ms)
  tab.reload()
  expect tab.texts(css("h1")) == ["First Stones"] and tide(tab) == "Tide 0"
  expect first_best(tab) == "Best 2 · par 2"
}

test "undoing the winning call keeps the game again, and the result too" {
  tab = open()
  win_first_stones(tab, watch: 500ms)
  tab.click("Undo")
  tab.reload()
  expect tide(tab) == "Tide 2" and states(tab) == List.filled(4, "Can cross")
  tab.click("Restart")
  expect first_best(tab) == "Best 2 · par 2"
}

test "a lost game comes back with its result, and its last move can be undone" {
  tab = open()
  lose_first_stones(tab)
  tab.reload()
  expect tab.is_visible("Cut off by the tide")
  tab.click("Undo last move")
  expect tide(tab) == "Tide 4" and states(tab) == ["No route", "No route", "Can cross", "Can cross"]
}

test "holding Enter on a lost game in the list doesn't go on to press Try again" {
  tab = open()
  lose_first_stones(tab)
  choose(tab, 2)
  tab.click("Estuaries")
  tab.focus(css(".atlas li:nth-child(1) a"))
  tab.key_down("enter")
  for _ in 0..3 {
    wait(500ms)
    tab.key_repeat("enter")
  }

  tab.key_up("enter")
  expect tide(tab) == "Tide 4" and tab.is_visible("Cut off by the tide")
}

test "Try again clears a lost game" {
  tab = open()
  lose_first_stones(tab)
  tab.click("Try again")
  tab.reload()
  expect tide(tab) == "Tide 0" and tab.count(css(".ending")) == 0
}

test "a kept game that's been spoiled opens afresh, and costs no result and no other game" {
  set_time_limit(120s)
  tab = open("/?estuary=2")
  tab.store(:local, results_key, `{"best":{"estuary=1":2}}`)
  throw_at(tab, 2, 2)
  cobble = kept_cobble(1, 0)
  tab.store(:local, first_stones_key, kept_game(List.filled(4, cobble)))
  choose(tab, 1)
  expect tide(tab) == "Tide 4"

  for spoiled in [
    kept_game(List.filled(5, cobble)),
    kept_game([cobble, cobble.replace("cobble", "pebble")]),
    kept_game([cobble, kept_cobble(1, 7)]),
    kept_game([cobble, `"call"`, `"call"`]),
    kept_game([cobble])[..30],
    "nonsense",
    "",
    "[".repeat(100_000),
  ] {
    tab.store(:local, first_stones_key, spoiled)
    tab.reload()
    expect tide(tab) == "Tide 0"
      and tab.is_disabled("Undo")
      and news(tab).starts_with("Pick a rock")
    expect tab.stored(:local, results_key) == `{"best":{"estuary=1":2}}`
  }

  expect first_best(tab) == "Best 2 · par 2"
  throw_at(tab, 4, 3)
  tab.reload()
  expect tide(tab) == "Tide 1"
  choose(tab, 2)
  expect tide(tab) == "Tide 1"
}

test "a win that's been written into a kept game opens afresh, and earns nothing" {
  tab = open()
  cobbles = [4, 8].map(column => kept_cobble(column, 3))
  tab.store(:local, first_stones_key, kept_game(cobbles))
  tab.reload()
  expect states(tab) == List.filled(4, "Can cross")
  tab.store(:local, first_stones_key, kept_game([cobbles[0], cobbles[1], `"call"`]))
  tab.reload()
  expect tide(tab) == "Tide 0" and first_best(tab) == "Par 2"
}

test "if the browser won't store, play goes on with no notice, and no older game comes back" {
  tab = open()
  throw_at(tab, 4, 3)
  tab.set_storage_full(true)
  throw_at(tab, 8, 3)
  throw_at(tab, 1, 0)
  tab.click("Undo")
  expect tide(tab) == "Tide 2" and tab.count(role(:alert)) == 0
  tab.reload()
  expect tide(tab) == "Tide 0"

  // A result that can't be saved does get one.
  win_first_stones(tab, watch: 500ms)
  expect tab.count(role(:alert)) == 1
}

test "of two tabs on one estuary, each shows its own game, and the last to play is kept" {
  (one, two) = (open("/?estuary=1"), open("/?estuary=1"))
  throw_at(one, 4, 3)
  expect tide(two) == "Tide 0"
  throw_at(two, 8, 3)
  throw_at(one, 4, 3)
  expect [height_at(one, 4, 3), height_at(one, 8, 3)] == ["+14", "−4"]
  expect [height_at(two, 4, 3), height_at(two, 8, 3)] == ["−3", "+6"]
  two.reload()
  expect [height_at(two, 4, 3), height_at(two, 8, 3)] == ["+14", "−4"]
}

test "a tab that only looks, or has nothing to undo, leaves the other tab's game alone" {
  (idle, busy) = (open("/?estuary=2"), open("/?estuary=2"))
  throw_at(busy, 2, 2)
  for key in ["u", "c", "h", "left"] { idle.press(key) }
  choose(idle, 1)
  idle.close()
  busy.reload()
  expect tide(busy) == "Tide 1"
}

test "tabs that throw at the same moment in different estuaries each keep their game" {
  tabs = [1, 2, 3].map(number => open("/?estuary={number}"))
  for tab in tabs { aim_at(tab, 4, 3) }
  for tab in tabs { tab.press("enter") }
  tabs[0].click("Restart")
  for tab in tabs { tab.reload() }
  expect tabs.map(tab => tide(tab)) == ["Tide 0", "Tide 1", "Tide 1"]
}

fn play_wild(tab: BrowserTab, seed: Int) {
  tab.visit("/?wild={seed}")
  for key in ["left", "enter"] { tab.press(key) }
}

// The wild estuaries, of the first 22, that open with a game in progress.
fn kept_wilds(tab: BrowserTab) -> List<Int> {
  var kept = List<Int>()
  for seed in 1..=22 {
    tab.visit("/?wild={seed}")
    if news(tab) == welcome { kept.push(seed) }
  }

  kept
}

test "the 20 games that were played last are kept, and only opening one isn't playing it" {
  set_time_limit(120s)
  tab = open()
  tab.store(:local, results_key, `{"best":{"wild=2":4}}`)
  for seed in [1, 2, 3, 3] + List.filled_by(17, at => at + 4) { play_wild(tab, seed) }

  // A won game and a cleared one take no place, so there's still room for wild 1 to 20.
  tab.visit("/?wild=1")
  tab.press("u")
  tab.visit("/?estuary=1")
  win_first_stones(tab, watch: 500ms)
  play_wild(tab, 1)

  tab.visit("/?wild=2")
  tab.visit("/?wild=3")
  tab.click("Undo")
  for seed in [21, 22] { play_wild(tab, seed) }
  expect kept_wilds(tab) == [1, 3] + List.filled_by(18, at => at + 5)
  expect tab.stored(:local, results_key) == `{"best":{"wild=2":4,"estuary=1":2},"helped":[]}`
}

test "neither a forged serial nor a shelf full of nonsense stops a game from being kept" {
  tab = open("/?estuary=2")
  throw_at(tab, 2, 2)
  for seed in 1..=25 { tab.store(:local, game_key("wild={seed}"), "nonsense") }

  tab.store(:local, first_stones_key, "\{\"serial\":{Int.max_value()},\"moves\":[]}")
  choose(tab, 3)
  throw_at(tab, 4, 3)
  tab.reload()
  expect tide(tab) == "Tide 1"
  choose(tab, 2)
  expect tide(tab) == "Tide 1"
  expect tab.stored_keys(:local).count(key => key.contains("-game/")) == 20
}
