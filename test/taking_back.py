#!/usr/bin/env python3
"""Takes stones back on the built site. A test's tab has no pen and no Control-click, and opens no menu."""
import json
import time

from game import expect, open_game

CONTROL = 2


def mend_heavy_going(game):
    game.open("estuary=2")
    for rock, space in [("boulder", (2, 2)), ("boulder", (3, 5)), ("cobble", (6, 2))]:
        game.throw(rock, space)
    expect(game.hint(), "This can't be won now. Go back 2 moves.")
    game.right_click((3, 5))


def an_early_throw_no_longer_counts(game):
    mend_heavy_going(game)
    expect((game.news(), game.texts(".bulletin button")), ("The boulder is back on the sandbank.", []))
    expect((game.tide(), game.texts(".rock .left")), ("Tide 2", ["×1", "×2"]))
    expect(game.heights((3, 5), (2, 2), (6, 2)), ["−11", "+4", "+4"])
    expect(game.hint(), "This can be won in 2 more throws.")
    game.throw("boulder", (4, 2))
    game.throw("cobble", (8, 2))
    game.call()
    game.press("Estuaries")
    expect(game.texts(".atlas li:nth-child(2) small"), ["Best 4 · par 4"])
    expect(len(game.texts(".atlas li:nth-child(2) .earned")), 3)


def it_lasts_through_a_reload_and_undo_steps_back_without_it(game):
    mend_heavy_going(game)
    game.reload()
    expect((game.tide(), game.heights((3, 5), (2, 2), (6, 2))), ("Tide 2", ["−11", "+4", "+4"]))
    game.press("Undo")
    expect((game.tide(), game.heights((2, 2), (6, 2))), ("Tide 1", ["+5", "−4"]))
    game.press("Undo")
    expect((game.tide(), "Undo" in game.texts("button:disabled")), ("Tide 0", True))


def an_old_stone_stays(game):
    game.open("estuary=4")
    game.throw("cobble", (8, 2))
    expect(game.heights((8, 2)), ["+16"])
    top = game.point((8, 2))
    game.click(top, "right")
    expect((game.tide(), game.heights((8, 2))), ("Tide 0", ["+8"]))
    game.click(top, "right")
    expect((game.news(), game.heights((8, 2))), ("You didn't throw that stone.", ["+8"]))
    game.right_click((5, 0))
    expect(game.news(), "There's no stone there.")
    game.mouse("mouseMoved", game.point((5, 1)))
    expect(game.news()[:15], "The cobble will")


def a_slab_is_taken_from_where_it_lies(game):
    game.open("estuary=3")
    game.throw("slab", (7, 4))
    game.throw("cobble", (4, 3))
    game.right_click((7, 4))
    expect((game.news(), game.tide()), ("There's no stone there.", "Tide 2"))
    game.right_click((10, 5))
    expect((game.tide(), game.texts(".rock .left")), ("Tide 1", ["×2", "×2"]))
    expect(game.heights((10, 5), (4, 3)), ["−2", "+5"])


def a_rock_from_the_shore_goes_back_there(game):
    game.open("estuary=5")
    game.throw("boulder", (4, 2))
    game.call()
    game.throw("boulder", (10, 3), bank="shore")
    game.throw("cobble", (2, 2))
    game.right_click((10, 3))
    expect((game.news(), game.tide()), ("The boulder is back on the shore.", "Tide 2"))
    expect((game.texts("[data-rock^=shore] .left"), game.heights((10, 3))), (["×2", "×1"], ["−8"]))
    expect(game.texts(".member .state")[2:], ["Ashore", "Ashore"])


def ask_for_menu(game, point, **more):
    """Chromium on Linux doesn't send this for a Control-click or for a long touch, as others do."""
    init = json.dumps({"bubbles": True, "cancelable": True, "clientX": point[0], "clientY": point[1], **more})
    game.tab.run(f"document.querySelector('#estuary').dispatchEvent(new PointerEvent('contextmenu', {init}))")


def each_kind_of_right_click_takes_one_stone_and_opens_no_menu(game):
    game.open("estuary=1")
    game.tab.run("menus = []; addEventListener('contextmenu', event => menus.push(event), true)")
    for space in [(4, 3), (4, 3), (4, 3), (8, 3)]:
        game.throw("cobble", space)
    game.right_click((4, 3))
    expect(game.tide(), "Tide 3")
    game.right_click((4, 3), pointerType="pen")
    expect(game.tide(), "Tide 2")

    point = game.point((4, 3))
    game.mouse("mousePressed", point, button="left", clickCount=1, modifiers=CONTROL)
    ask_for_menu(game, point, ctrlKey=True)
    game.mouse("mouseReleased", point, button="left", clickCount=1, modifiers=CONTROL)
    expect((game.news(), game.tide()), ("The cobble is back on the sandbank.", "Tide 1"))

    # A lost game ignores it, and its card is over the estuary too.
    for _ in range(3):
        game.throw("cobble", (1, 0))
    game.call()
    game.right_click((1, 0))
    game.click(game.within(".ending h2"), "right")
    expect((game.tide(), game.texts(".ending h2")), ("Tide 4", ["Cut off by the tide"]))
    expect(game.tab.run("menus.length >= 4 && menus.every(event => event.defaultPrevented)"), True)


def a_pen_takes_one_stone_if_it_keeps_still_and_a_mouse_just_throws(game):
    game.open("estuary=1")
    for _ in range(2):
        game.throw("cobble", (4, 3))

    def hold(pointer, stray):
        x, y = game.point((4, 3))
        game.mouse("mouseMoved", (x, y), pointerType=pointer)
        game.mouse("mousePressed", (x, y), pointerType=pointer, button="left", clickCount=1)
        for offset in (stray, 0, 2):
            game.mouse("mouseMoved", (x + offset, y), pointerType=pointer, button="left")
            time.sleep(0.8)
        game.mouse("mouseReleased", (x, y), pointerType=pointer, button="left", clickCount=1)
        game.mouse("mouseMoved", (x + 1, y), pointerType=pointer)

    hold("pen", stray=20)
    expect((game.tide(), game.news()[:15]), ("Tide 2", "The cobble will"))
    hold("pen", stray=4)
    expect((game.tide(), game.news()), ("Tide 1", "The cobble is back on the sandbank."))
    hold("mouse", stray=4)
    game.wait_for_tide(2)


def the_menu_that_a_phone_offers_on_a_long_touch_takes_nothing(game):
    game.open("estuary=1")
    for _ in range(2):
        game.throw("cobble", (4, 3))
    point = game.point((4, 3))
    game.finger_down(point)
    ask_for_menu(game, point, pointerType="touch")
    game.wait_for_tide(1)
    game.finger_up()
    ask_for_menu(game, point, pointerType="touch", button=2)
    expect((game.tide(), game.news()), ("Tide 1", "The cobble is back on the sandbank."))


CHECKS = [
    an_early_throw_no_longer_counts,
    it_lasts_through_a_reload_and_undo_steps_back_without_it,
    an_old_stone_stays,
    a_slab_is_taken_from_where_it_lies,
    a_rock_from_the_shore_goes_back_there,
    each_kind_of_right_click_takes_one_stone_and_opens_no_menu,
    a_pen_takes_one_stone_if_it_keeps_still_and_a_mouse_just_throws,
    the_menu_that_a_phone_offers_on_a_long_touch_takes_nothing,
]

with open_game() as game:
    game.tab.send("Emulation.setEmulatedMedia", features=[{"name": "prefers-reduced-motion", "value": "reduce"}])
    for check in CHECKS:
        check(game)
