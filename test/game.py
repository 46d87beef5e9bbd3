"""Steps and questions that the scripts beside this share.

A space is (column, row), as in the code and the other tests. Its row counts from 0, so the page
reads (4, 3) out as "4 across, row 4". A point is (x, y) in the window's pixels.
"""
import contextlib
import json

from chromium import open_site


def expect(found, wanted, when=None):
    if found != wanted:
        raise AssertionError(f"expected {wanted!r}, and found {found!r}" + (f" {when}" if when else ""))


def kept_throw(rock, space, bank="sandbank"):
    """A move as the browser keeps it. The only other one is "call"."""
    return {"throw": {"from": bank, "rock": rock, "aim": {"column": space[0], "row": space[1]}}}


def label(space):
    return f"[data-space='{space[0]},{space[1]}']"


class Game:
    """The built site, in a tab."""

    def __init__(self, tab, address):
        self.tab, self.address = tab, address

    def open(self, place, moves=()):
        """Opens a place such as "estuary=1", with nothing saved but a game of these moves."""
        self.tab.visit(f"{self.address}/icon.svg")
        self.tab.run("localStorage.clear()")
        if moves:
            kept = json.dumps({"serial": 1, "moves": moves})
            self.tab.run(f"localStorage.setItem('stones-before-the-tide-game/{place}', '{kept}')")
        self.place = place
        self.reload()
        expect(self.tide(), f"Tide {sum(move != 'call' for move in moves)}", f"in {place} after {moves}")

    def reload(self):
        self.tab.visit(f"{self.address}/?{self.place}")
        self.tab.wait_for("document.querySelector('[data-space]')")

    def texts(self, selector):
        found = f"[...document.querySelectorAll({json.dumps(selector)})].map(each => each.textContent)"
        return self.tab.run(f"new Promise(requestAnimationFrame).then(() => {found})")

    def news(self):
        return "".join(self.texts(".news span:not(.sr-only)"))

    def tide(self):
        return self.texts(".gauge strong")[0]

    def wait_for_tide(self, marks):
        self.tab.wait_for(f"document.querySelector('.gauge strong').textContent == 'Tide {marks}'")

    def heights(self, *spaces):
        return [self.texts(label(space))[0] for space in spaces]

    def within(self, selector, across=0.5):
        """The point that's halfway down something, and so far across it."""
        box = self.tab.run(f"document.querySelector({json.dumps(selector)}).getBoundingClientRect().toJSON()")
        return box["x"] + box["width"] * across, box["y"] + box["height"] / 2

    def point(self, space):
        return self.within(label(space))

    def mouse(self, kind, point, **more):
        """With pointerType="pen", it's a pen."""
        self.tab.send("Input.dispatchMouseEvent", type=kind, x=point[0], y=point[1], **more)

    def finger_down(self, point):
        self.tab.send("Input.dispatchTouchEvent", type="touchStart", touchPoints=[{"x": point[0], "y": point[1]}])

    def finger_up(self):
        self.tab.send("Input.dispatchTouchEvent", type="touchEnd", touchPoints=[])

    def click(self, point, button="left", **more):
        """A hand wobbles a little, even while the button is down."""
        wobbled = (point[0] + 1, point[1] - 1)
        self.mouse("mouseMoved", point, **more)
        self.mouse("mousePressed", point, button=button, clickCount=1, **more)
        self.mouse("mouseMoved", wobbled, button=button, **more)
        self.mouse("mouseReleased", wobbled, button=button, clickCount=1, **more)

    def right_click(self, space, **more):
        self.click(self.point(space), "right", **more)

    def press(self, name):
        """Presses a button with no pointer, so it's never taken for a stray second click."""
        is_named = f"(each.ariaLabel ?? each.textContent) == '{name}'"
        self.tab.run(f"[...document.querySelectorAll('button')].find(each => {is_named}).click()")

    def throw(self, rock, space, bank="sandbank"):
        marks = int(self.tide().removeprefix("Tide "))
        self.click(self.within(f"[data-rock='{bank} {rock}']"))
        self.click(self.point(space))
        self.wait_for_tide(marks + 1)

    def call(self):
        self.press("Call the crossing")
        self.tab.wait_for("document.querySelector('.member .ashore')")

    def news_after_thinking(self):
        while self.news() == "Thinking…":
            pass
        return self.news()

    def hint(self):
        self.press("Hint")
        return self.news_after_thinking()


@contextlib.contextmanager
def open_game():
    with open_site() as (tab, address):
        yield Game(tab, address)
