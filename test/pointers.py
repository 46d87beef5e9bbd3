#!/usr/bin/env python3
"""Aims and throws on the built site with a mouse, a finger and a pen. A test's tab has no pen."""
import random
import time
from collections import namedtuple

from game import expect, kept_throw, open_game

# `preview` is the space that the ghost of the rock is on.
View = namedtuple("View", "preview says_tap_again has_thrown")

# Spaces in First Stones. LAND is outside the picture.
NEAR, FAR, BESIDE, LAND = (4, 3), (8, 3), (1, 3), None


def open_first_stones(game):
    """Gives the point for each of those spaces."""
    game.open("estuary=1")
    return {space: game.point(space) for space in (NEAR, FAR, BESIDE)} | {LAND: game.within("h1")}


def hover(game, pointer, point):
    game.mouse("mouseMoved", point, pointerType=pointer)


def press(game, pointer, start, end):
    if pointer == "finger":
        game.finger_down(start)
        game.finger_up()
        return

    # It has no pressure, as a light touch may not, and it wobbles even if it stays on its space.
    game.mouse("mousePressed", start, pointerType=pointer, button="left", clickCount=1)
    game.mouse("mouseMoved", end, pointerType=pointer, button="left")
    game.mouse("mouseReleased", end, pointerType=pointer, button="left", clickCount=1)


def view(game):
    ghost, news, can_undo = game.tab.run("""new Promise(requestAnimationFrame).then(() => [
        document.querySelector('.ghost-rock')?.getAttribute('transform'),
        document.querySelector('.news').innerText,
        !document.querySelector('.orders button:nth-child(2)').disabled,
    ])""")
    preview = {None: None, "translate(456 269)": NEAR, "translate(744 269)": FAR}[ghost]
    return View(preview, "Tap it again to throw" in news, can_undo)


def a_pen_that_cannot_hover_aims_first(game):
    points = open_first_stones(game)

    def touch(space):
        """Such a pen is first heard of as it touches, and leaves as soon as it lifts."""
        press(game, "pen", points[space], points[space])
        hover(game, "pen", points[LAND])

    touch(NEAR)
    expect(view(game), View(NEAR, True, False), "after a pen's first touch")
    touch(FAR)
    expect(view(game), View(FAR, True, False), "after a touch on another space")
    touch(FAR)
    game.wait_for_tide(1)
    expect(view(game), View(None, False, True), "after a second touch there")
    expect(game.heights(FAR), ["+6"])


def only_a_mouse_throws_without_a_preview(game):
    """Whatever has come before, a touch throws just when its space has the preview, and else aims.

    An aim that was made by touch says so, and stays when its pointer goes. One made by hovering goes too.
    """
    points = open_first_stones(game)
    gestures = [("hover", pointer, space, space) for pointer in ("mouse", "pen") for space in (NEAR, FAR)]
    gestures += [("leave", pointer, LAND, LAND) for pointer in ("mouse", "pen", "pen")]
    gestures += [("press", pointer, space, space) for pointer in ("finger", "pen") for space in (NEAR, FAR)]
    gestures += [("press", "mouse", NEAR, NEAR), ("press", "mouse", NEAR, FAR), ("press", "pen", NEAR, FAR)]
    aim, is_by_touch, over_picture, done = None, False, set(), []
    for gesture in random.Random(1).choices(gestures, k=250):
        kind, pointer, start, end = gesture
        done.append(gesture)
        throws = kind == "press" and start == end and (pointer == "mouse" or aim == start)
        if kind == "press":
            press(game, pointer, points[start], points[end])
            aim, is_by_touch = (None, False) if throws else (end, pointer != "mouse")
        elif kind == "hover":
            hover(game, pointer, points[end])
            aim, is_by_touch = end, is_by_touch and aim == end
        else:
            hover(game, pointer, points[LAND])
            if pointer in over_picture and not is_by_touch:
                aim = None

        (over_picture.discard if kind == "leave" else over_picture.add)(pointer)
        expect(view(game), View(aim, is_by_touch, throws), f"after {done[-3:]}")
        if throws:
            game.press("Undo")


def a_real_double_press_beside_the_rules_only_closes_them(game):
    """The second press is timed by a real clock, and the browser counts it as a double-click."""
    points = open_first_stones(game)
    for pointer in ("pen", "mouse"):
        game.press("How to play")
        game.tab.wait_for("document.querySelector('dialog[open]')")
        for count in (1, 2, 3):
            for kind in ("mousePressed", "mouseReleased"):
                game.mouse(kind, points[BESIDE], pointerType=pointer, button="left", clickCount=count)
            time.sleep(0.06)
        expect(view(game), View(None, False, False), f"after three presses by a {pointer}")
        expect((game.texts("dialog"), game.tab.run("getSelection().isCollapsed")), ([], True))
        time.sleep(1.5)


def a_click_on_hint_just_after_restart_is_ignored_only_if_that_closed_a_card(game):
    """In First Stones, a test's tab measures these buttons nine pixels from where it presses them."""
    under_way, lost = [kept_throw("cobble", NEAR)], [kept_throw("cobble", (1, 0))] * 4 + ["call"]
    for moves, wanted in [(under_way, "This can be won in 2 more throws."), (lost, "Pick a rock")]:
        game.open("estuary=1", moves)
        x, y = game.within(".orders button:nth-child(3)", across=0.95)
        game.click((x, y))
        time.sleep(0.15)
        game.click((x + 20, y))
        expect(game.texts("button:hover") in (["Hint"], ["Show a move"]), True, "under the second click")
        expect((game.tide(), game.news_after_thinking()[: len(wanted)]), ("Tide 0", wanted), f"after {moves}")


CHECKS = [
    a_click_on_hint_just_after_restart_is_ignored_only_if_that_closed_a_card,
    a_real_double_press_beside_the_rules_only_closes_them,
    only_a_mouse_throws_without_a_preview,
    a_pen_that_cannot_hover_aims_first,
]

with open_game() as game:
    for check in CHECKS:
        check(game)
