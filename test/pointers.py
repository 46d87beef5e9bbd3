#!/usr/bin/env python3
"""Aims and throws on the built site with a mouse, a finger and a pen. A test's tab has no pen."""
import random
import sys
import time
from collections import namedtuple

from chromium import open_site

# `preview` is the space that the ghost of the rock is on.
View = namedtuple("View", "preview says_tap_again has_thrown")

# First Stones' spaces, as so many across and a row from 0. LAND is outside the picture.
NEAR, FAR, BESIDE, LAND = (4, 3), (8, 3), (1, 3), None


class Game:
    def __init__(self, tab, address):
        self.tab = tab

        # It goes by a blank page, so that the last game isn't taken for this one.
        tab.send("Page.navigate", url="about:blank")
        tab.send("Page.navigate", url=f"{address}/?estuary=1")
        tab.wait_for("document.querySelector('[data-space]')")
        self.points = {space: self.middle(f"[data-space='{space[0]},{space[1]}']") for space in (NEAR, FAR)}
        self.points[LAND] = self.middle("h1")

    def middle(self, selector):
        box = self.tab.run(f'document.querySelector("{selector}").getBoundingClientRect().toJSON()')
        return {"x": box["x"] + box["width"] / 2, "y": box["y"] + box["height"] / 2}

    def send(self, kind, pointer, space, **more):
        self.tab.send("Input.dispatchMouseEvent", type=kind, pointerType=pointer, **self.points[space], **more)

    def hover(self, pointer, space):
        self.send("mouseMoved", pointer, space)

    def press(self, pointer, start, end):
        if pointer == "finger":
            self.tab.send("Input.dispatchTouchEvent", type="touchStart", touchPoints=[self.points[start]])
            self.tab.send("Input.dispatchTouchEvent", type="touchEnd", touchPoints=[])
            return

        # It has no pressure, as a light touch may not, and it wobbles even if it stays on its space.
        self.send("mousePressed", pointer, start, button="left", clickCount=1)
        self.send("mouseMoved", pointer, end, button="left")
        self.send("mouseReleased", pointer, end, button="left", clickCount=1)

    def touch(self, space):
        """A pen that can't hover is first heard of as it touches, and leaves as soon as it lifts."""
        self.press("pen", space, space)
        self.hover("pen", LAND)

    def undo(self):
        self.tab.run("document.querySelector('.orders button:nth-child(2)').click()")

    def view(self):
        ghost, news, can_undo = self.tab.run("""new Promise(requestAnimationFrame).then(() => [
            document.querySelector('.ghost-rock')?.getAttribute('transform'),
            document.querySelector('.news').innerText,
            !document.querySelector('.orders button:nth-child(2)').disabled,
        ])""")
        preview = {None: None, "translate(456 269)": NEAR, "translate(744 269)": FAR}[ghost]
        return View(preview, "Tap it again to throw" in news, can_undo)

    def expect(self, wanted, when):
        found = self.view()
        if found != wanted:
            sys.exit(f"{when}: expected {wanted}, and found {found}")


def a_pen_that_cannot_hover_aims_first(game):
    game.touch(NEAR)
    game.expect(View(NEAR, True, False), "after a pen's first touch")
    game.touch(FAR)
    game.expect(View(FAR, True, False), "after a touch on another space")
    game.touch(FAR)
    game.tab.wait_for("document.querySelector('.gauge strong').innerText == 'Tide 1'")
    game.expect(View(None, False, True), "after a second touch there")
    assert game.tab.run("""document.querySelector("[data-space='8,3']").textContent""") == "+6"


def only_a_mouse_throws_without_a_preview(game):
    """Whatever has come before, a touch throws just when its space has the preview, and else aims.

    An aim that was made by touch says so, and stays when its pointer goes. One made by hovering goes too.
    """
    gestures = [("hover", pointer, space, space) for pointer in ("mouse", "pen") for space in (NEAR, FAR)]
    gestures += [("leave", pointer, LAND, LAND) for pointer in ("mouse", "pen", "pen")]
    gestures += [("press", pointer, space, space) for pointer in ("finger", "pen") for space in (NEAR, FAR)]
    gestures += [("press", "mouse", NEAR, NEAR), ("press", "mouse", NEAR, FAR), ("press", "pen", NEAR, FAR)]
    aim, is_by_touch, over_picture, done = None, False, set(), []
    for gesture in random.Random(1).choices(gestures, k=250):
        kind, pointer, start, end = gesture
        done.append(gesture)
        throws = kind == "press" and start == end and (pointer == "mouse" or aim == start)
        if kind == "press":
            game.press(pointer, start, end)
            aim, is_by_touch = (None, False) if throws else (end, pointer != "mouse")
        elif kind == "hover":
            game.hover(pointer, end)
            aim, is_by_touch = end, is_by_touch and aim == end
        else:
            game.hover(pointer, LAND)
            if pointer in over_picture and not is_by_touch:
                aim = None

        (over_picture.discard if kind == "leave" else over_picture.add)(pointer)
        game.expect(View(aim, is_by_touch, throws), f"after {done[-3:]}")
        if throws:
            game.undo()


def a_real_double_press_beside_the_rules_only_closes_them(game):
    """The second press is timed by a real clock, and the browser counts it as a double-click."""
    game.points[BESIDE] = game.middle("[data-space='1,3']")
    for pointer in ("pen", "mouse"):
        game.tab.run("""document.querySelector("[aria-label='How to play']").click()""")
        game.tab.wait_for("document.querySelector('dialog[open]')")
        for count in (1, 2, 3):
            for kind in ("mousePressed", "mouseReleased"):
                game.send(kind, pointer, BESIDE, button="left", clickCount=count)
            time.sleep(0.06)
        game.expect(View(None, False, False), f"after three presses by a {pointer}")
        assert game.tab.run("!document.querySelector('dialog') && getSelection().isCollapsed")
        time.sleep(1.5)


CHECKS = [
    a_real_double_press_beside_the_rules_only_closes_them,
    only_a_mouse_throws_without_a_preview,
    a_pen_that_cannot_hover_aims_first,
]

with open_site() as (tab, address):
    for check in CHECKS:
        check(Game(tab, address))
