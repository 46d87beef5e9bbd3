#!/usr/bin/env python3
"""Asks the built site for its hardest hints. A test's tab has no real worker, and no real clock."""
import time

from game import expect, kept_throw, open_game

LOST = "This can't be won now. Go back 1 move."

# The slowest games that were found, as README.md tells, and the fullest charted estuary.
HARDEST = [
    ("estuary=9", [], "This can be won in 9 more throws."),
    ("wild=250930", [], "This can be won in 7 more throws."),
    ("wild=245918", [], "This can be won in 7 more throws."),
    ("wild=273475", [kept_throw("cobble", (9, 2))], LOST),
    ("wild=250930", [kept_throw("slab", (5, 4))], LOST),
    ("wild=599689", [kept_throw("cobble", (6, 4))], LOST),
]


def timed_hint(game):
    """Gives the answer, and how many seconds it took."""
    start = time.monotonic()
    return game.hint(), time.monotonic() - start


def the_hardest_games_are_settled(game):
    for place, moves, wanted in HARDEST:
        game.open(place, moves)
        answer, seconds = timed_hint(game)
        print(f"{seconds:.2f} s for {place} after {moves}")
        expect(answer, wanted, f"in {place} after {moves}")


def a_worker_that_never_answers_is_given_five_seconds(game):
    game.open("estuary=1")
    game.tab.run("window.post = Worker.prototype.postMessage; Worker.prototype.postMessage = () => {}")
    answer, seconds = timed_hint(game)
    expect((answer, 5 <= seconds < 8), ("I can't tell from here.", True), f"after {seconds} s")

    game.tab.run("Worker.prototype.postMessage = window.post")
    game.press("Hint")
    expect(game.hint(), "This can be won in 2 more throws.", "when asked again")


with open_game() as game:
    the_hardest_games_are_settled(game)
    a_worker_that_never_answers_is_given_five_seconds(game)
