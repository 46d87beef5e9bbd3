#!/usr/bin/env python3
"""Asks the built site for its hardest hints. A test's tab has no real worker, and no real clock."""
import json
import sys
import time

from chromium import open_site

NEWS = "document.querySelector('.news').innerText"
LOST = "This can't be won now. Go back 1 move."

# The slowest games that were found, as README.md tells, and the fullest charted estuary. Each throw
# is from the sandbank, at so many across and a row from 0.
HARDEST = [
    ("estuary=9", [], "This can be won in 9 more throws."),
    ("wild=250930", [], "This can be won in 7 more throws."),
    ("wild=245918", [], "This can be won in 7 more throws."),
    ("wild=273475", [("cobble", 9, 2)], LOST),
    ("wild=250930", [("slab", 5, 4)], LOST),
    ("wild=599689", [("cobble", 6, 4)], LOST),
]


def open_game(place, throws):
    moves = [
        {"throw": {"from": "sandbank", "rock": rock, "aim": {"column": column, "row": row}}}
        for rock, column, row in throws
    ]
    tab.send("Page.navigate", url=f"{address}/icon.svg")
    tab.wait_for("location.pathname == '/icon.svg'")
    kept = json.dumps({"serial": 1, "moves": moves})
    tab.run(f"localStorage.setItem('stones-before-the-tide-game/{place}', '{kept}')")
    tab.send("Page.navigate", url=f"{address}/?{place}")
    tab.wait_for("document.querySelector('[data-space]')")


def ask():
    """Presses Hint, and gives the answer and how many seconds it took."""
    start = time.monotonic()
    tab.run("document.querySelector('.hint').click(); new Promise(requestAnimationFrame)")
    tab.wait_for(f"{NEWS} != 'Thinking…'")
    return tab.run(NEWS), time.monotonic() - start


def expect(found, wanted, when):
    if found != wanted:
        sys.exit(f"{when}: expected {wanted!r}, and found {found!r}")


def the_hardest_games_are_settled():
    for place, throws, wanted in HARDEST:
        open_game(place, throws)
        answer, seconds = ask()
        print(f"{seconds:.2f} s for {place} after {throws}")
        expect(answer, wanted, f"in {place} after {throws}")


def a_worker_that_never_answers_is_given_five_seconds():
    open_game("estuary=1", [])
    tab.run("window.post = Worker.prototype.postMessage; Worker.prototype.postMessage = () => {}")
    answer, seconds = ask()
    expect((answer, 5 <= seconds < 8), ("I can't tell from here.", True), f"after {seconds} s")

    tab.run("Worker.prototype.postMessage = window.post; document.querySelector('.hint').click()")
    expect(ask()[0], "This can be won in 2 more throws.", "when asked again")


with open_site() as (tab, address):
    the_hardest_games_are_settled()
    a_worker_that_never_answers_is_given_five_seconds()
