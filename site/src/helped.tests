// The move that a hint shows, and what becomes of a game that's had that help.
import test_tabs { BrowserTab, css, wait }
import ./helpers {
  aim_at, ask, call_crossing, first_stones_key, in_hand, kept_cobble, kept_game, listed, news, open,
  pause, pick, play_solution, results_key, show_a_move, throw_at, tide, waste_rocks,
  win_first_stones,
}
import ./rules/levels

with test_tabs

fn ghost(tab: BrowserTab) -> Text? { tab.attribute(css(".ghost-rock"), "transform") }

fn stars(tab: BrowserTab) -> Int { tab.count(css(".ending .earned")) }
fn card(tab: BrowserTab) -> (Text, Int) { (tab.texts(css(".ending p")).join(""), stars(tab)) }

fn position(tab: BrowserTab) -> List<Text> {
  tab.texts(css("[data-space], .gauge strong, .rock .left, .member .state"))
}

test "a second press shows a throw and a third hides it, and neither changes the game" {
  tab = open("/?estuary=8")
  start = position(tab)
  call_crossing(tab)
  expect ask(tab) == "This can't be won now. Go back 1 move."
  tab.click("Go back")
  expect ask(tab) == "This can be won in 5 more throws."
  tab.click("Show a move")
  expect news(tab) == "Throw a boulder from the sandbank at 4 across, row 2."
  expect ghost(tab) == "translate(456 151)" and position(tab) == start and tide(tab) == "Tide 0"

  aim_at(tab, 2, 5)
  expect tab.attribute(css(".flag"), "data-flag") == "4,1" and news(tab).starts_with("The boulder")
  pause()
  tab.click("Hint")
  expect tab.count(css(".flag")) == 0 and position(tab) == start and tab.is_disabled("Undo")
}

test "a throw that's shown while another is in the air keeps the news once that lands" {
  tab = open()
  aim_at(tab, 4, 3)
  tab.press("enter")
  for _ in 0..2 {
    tab.press("h")
    wait(50ms)
  }

  told = news(tab)
  expect told.starts_with("Throw a cobble") and tide(tab) == "Tide 0"
  wait(2s)
  expect news(tab) == told and tab.count(css(".flag, .ghost-rock")) == 2
}

test "a shown call says who will cross" {
  tab = open("/?estuary=5")
  throw_at(tab, 4, 2)
  expect show_a_move(tab) == "Call the crossing. Mom and Uncle will cross."
  expect tab.count(css(".flag")) == 0 and tab.count(css(".member .ashore")) == 0
}

test "a helped game comes back helped and earns one star, and the next one can earn three" {
  tab = open("/?estuary=3")
  throw_at(tab, 4, 3)
  throw_at(tab, 6, 4)
  throw_at(tab, 8, 4)
  expect ask(tab) == "This can be won in 1 more throw."
  tab.click("Show a move")

  // The flag is on the aim, and the ghost where the skid ends, at 10 across, row 5.
  expect in_hand(tab) == "sandbank slab" and tab.attribute(css(".flag"), "data-flag") == "9,3"
  expect ghost(tab) == "translate(888 328)"

  tab.reload()
  pick(tab, "slab")
  throw_at(tab, 7, 4)
  call_crossing(tab)
  expect card(tab) == ("Everyone crossed after 4 throws, with help.", 1)
  expect listed(tab, 3) == ("With help · par 4", 1)

  tab.click("Play again")
  play_solution(tab, levels.all[2])
  expect listed(tab, 3) == ("Best 4 · par 4", 3)
}

// Makes just the moves that are shown, by the keys alone.
fn follow_hints(tab: BrowserTab) {
  while tab.is_enabled("Hint") {
    for _ in 0..2 {
      tab.press("h")
      wait(50ms)
    }

    tab.press(if news(tab).starts_with("Throw a") { "enter" } else { "c" })
    wait(8s)
  }
}

test "the hints may beat par, but don't beat a best" {
  tab = open("/?wild=2")
  tab.store(:local, results_key, `{"best":{"wild=2":7}}`)
  expect tab.has_text(css(".gauge"), "par 7") and ask(tab) == "This can be won in 5 more throws."
  tab.reload()
  follow_hints(tab)
  expect tide(tab) == "Tide 5"
  expect card(tab) == ("Everyone crossed after 5 throws, with help. Your best is 7.", 1)
  expect tab.stored(:local, results_key) == `{"best":{"wild=2":7},"helped":["wild=2"]}`
}

test "a helped win counts as a crossing, and the list shows a best if there is one" {
  tab = open()
  has_best = each(false, true)
  if has_best { tab.store(:local, results_key, `{"best":{"estuary=1":3}}`) }
  follow_hints(tab)
  tab.visit("/")
  expect tab.texts(css("h1")) == ["Heavy Going"]
  expect listed(tab, 1) == if has_best { ("Best 3 · par 2", 2) } else { ("With help · par 2", 1) }
}

test "Undo and Go back leave a game helped, even back to its start" {
  tab = open()
  _ = show_a_move(tab)
  waste_rocks(tab, 3)
  _ = ask(tab)
  for button in ["Go back", "Undo", "Undo"] { tab.click(button) }
  win_first_stones(tab)
  expect stars(tab) == 1 and tide(tab) == "Tide 2"
}

test "a helped game with no moves starts afresh by Restart, or by a reload" {
  tab = open()
  _ = show_a_move(tab)
  if each(false, true) { tab.click("Restart") } else { tab.reload() }
  expect tab.is_disabled("Restart") and tab.count(css(".flag")) == 0
  win_first_stones(tab)
  expect stars(tab) == 3
}

test "a game that was kept before there was help isn't helped" {
  tab = open()
  tab.store(:local, first_stones_key, kept_game([kept_cobble(4, 3)]))
  tab.reload()
  expect tide(tab) == "Tide 1"
  throw_at(tab, 8, 3)
  call_crossing(tab)
  expect stars(tab) == 3
}

test "holding H down doesn't show a move" {
  tab = open()
  tab.key_down("h")
  wait(500ms)
  tab.key_repeat("h")
  tab.key_up("h")
  expect tab.is_visible("Show a move")
  win_first_stones(tab)
  expect stars(tab) == 3
}

test "showing a move isn't playing, so it leaves the order of games, and another tab's game" {
  (one, two) = (open("/?estuary=1"), open("/?estuary=1"))
  throw_at(one, 4, 3)
  throw_at(two, 8, 3)
  throw_at(open("/?estuary=2"), 2, 2)
  kept = two.stored(:local, first_stones_key) else panic("no game was kept")
  _ = show_a_move(one)
  expect one.stored(:local, first_stones_key) == kept
  _ = show_a_move(two)
  expect two.stored(:local, first_stones_key) == kept.replace("false", "true")
    and kept.contains("false")
}

test "if its help can't be stored, a game doesn't come back unhelped" {
  tab = open()
  throw_at(tab, 4, 3)
  tab.store(:local, first_stones_key, kept_game([kept_cobble(4, 3)]))
  tab.set_storage_full(true)
  _ = show_a_move(tab)
  tab.reload()
  expect tide(tab) == "Tide 0"
}
