#!/usr/bin/env python3
"""Takes stones back on the built site. A test's tab can't right-click a point, and has no pen."""
import json
import time

from chromium import open_site

CONTROL = 2


class Game:
    """An estuary with nothing saved. Its spaces are so many across and a row from 1, as in the ticket."""

    def __init__(self, tab, address, number):
        self.tab, self.address = tab, f"{address}/?estuary={number}"
        tab.send("Storage.clearDataForOrigin", origin=address, storageTypes="local_storage")
        self.load()

    def load(self):
        # The page that's leaving is marked, so that it isn't taken for the new one.
        self.tab.run("isLeaving = true")
        self.tab.send("Page.navigate", url=self.address)
        self.tab.wait_for("!window.isLeaving && document.querySelector('[data-space]')")
        self.tab.run("menus = []; addEventListener('contextmenu', event => menus.push(event), true)")

    def texts(self, selector):
        found = f"[...document.querySelectorAll({json.dumps(selector)})].map(each => each.textContent)"
        return self.tab.run(f"new Promise(requestAnimationFrame).then(() => {found})")

    def news(self):
        return "".join(self.texts(".news span:not(.sr-only)"))

    def tide(self):
        return self.texts(".gauge strong")[0]

    def heights(self, *spaces):
        return [self.texts(label(space))[0] for space in spaces]

    def middle(self, selector):
        box = self.tab.run(f"document.querySelector({json.dumps(selector)}).getBoundingClientRect().toJSON()")
        return box["x"] + box["width"] / 2, box["y"] + box["height"] / 2

    def point(self, space):
        return self.middle(label(space))

    def send(self, kind, point, **more):
        self.tab.send("Input.dispatchMouseEvent", type=kind, x=point[0], y=point[1], **more)

    def click(self, point, button="left", **more):
        """A hand wobbles a little, even while the button is down."""
        wobbled = (point[0] + 1, point[1] - 1)
        self.send("mouseMoved", point, **more)
        self.send("mousePressed", point, button=button, clickCount=1, **more)
        self.send("mouseMoved", wobbled, button=button, **more)
        self.send("mouseReleased", wobbled, button=button, clickCount=1, **more)

    def right_click(self, space, **more):
        self.click(self.point(space), "right", **more)

    def press(self, words):
        self.tab.run(f"[...document.querySelectorAll('button')].find(each => each.textContent == '{words}').click()")

    def throw(self, rock, space, bank="sandbank"):
        before = self.tide()
        self.click(self.middle(f"[data-rock='{bank} {rock}']"))
        self.click(self.point(space))
        self.tab.wait_for(f"document.querySelector('.gauge strong').textContent != '{before}'")

    def call(self):
        self.press("Call the crossing")
        self.tab.wait_for("document.querySelector('.member .ashore')")

    def hint(self):
        self.press("Hint")
        while self.news() == "Thinking…":
            pass
        return self.news()


def label(space):
    return f"[data-space='{space[0]},{space[1] - 1}']"


def expect(found, wanted):
    assert found == wanted, f"expected {wanted}, and found {found}"


def mend_heavy_going(start):
    game = start(2)
    for rock, space in [("boulder", (2, 3)), ("boulder", (3, 6)), ("cobble", (6, 3))]:
        game.throw(rock, space)
    expect(game.hint(), "This can't be won now. Go back 2 moves.")
    game.right_click((3, 6))
    return game


def an_early_throw_no_longer_counts(start):
    game = mend_heavy_going(start)
    expect((game.news(), game.texts(".bulletin button")), ("The boulder is back on the sandbank.", []))
    expect((game.tide(), game.texts(".rock .left")), ("Tide 2", ["×1", "×2"]))
    expect(game.heights((3, 6), (2, 3), (6, 3)), ["−11", "+4", "+4"])
    expect(game.hint(), "This can be won in 2 more throws.")
    game.throw("boulder", (4, 3))
    game.throw("cobble", (8, 3))
    game.call()
    game.press("Estuaries")
    expect(game.texts(".atlas li:nth-child(2) small"), ["Best 4 · par 4"])
    expect(len(game.texts(".atlas li:nth-child(2) .earned")), 3)


def it_lasts_through_a_reload_and_undo_steps_back_without_it(start):
    game = mend_heavy_going(start)
    game.load()
    expect((game.tide(), game.heights((3, 6), (2, 3), (6, 3))), ("Tide 2", ["−11", "+4", "+4"]))
    game.press("Undo")
    expect((game.tide(), game.heights((2, 3), (6, 3))), ("Tide 1", ["+5", "−4"]))
    game.press("Undo")
    expect((game.tide(), "Undo" in game.texts("button:disabled")), ("Tide 0", True))


def an_old_stone_stays(start):
    game = start(4)
    game.throw("cobble", (8, 3))
    expect(game.heights((8, 3)), ["+16"])
    top = game.point((8, 3))
    game.click(top, "right")
    expect((game.tide(), game.heights((8, 3))), ("Tide 0", ["+8"]))
    game.click(top, "right")
    expect((game.news(), game.heights((8, 3))), ("You didn't throw that stone.", ["+8"]))
    game.right_click((5, 1))
    expect(game.news(), "There's no stone there.")
    game.send("mouseMoved", game.point((5, 2)))
    expect(game.news()[:15], "The cobble will")


def a_slab_is_taken_from_where_it_lies(start):
    game = start(3)
    game.throw("slab", (7, 5))
    game.throw("cobble", (4, 4))
    game.right_click((7, 5))
    expect((game.news(), game.tide()), ("There's no stone there.", "Tide 2"))
    game.right_click((10, 6))
    expect((game.tide(), game.texts(".rock .left")), ("Tide 1", ["×2", "×2"]))
    expect(game.heights((10, 6), (4, 4)), ["−2", "+5"])


def a_rock_from_the_shore_goes_back_there(start):
    game = start(5)
    game.throw("boulder", (4, 3))
    game.call()
    game.throw("boulder", (10, 4), bank="shore")
    game.throw("cobble", (2, 3))
    game.right_click((10, 4))
    expect((game.news(), game.tide()), ("The boulder is back on the shore.", "Tide 2"))
    expect((game.texts("[data-rock^=shore] .left"), game.heights((10, 4))), (["×2", "×1"], ["−8"]))
    expect(game.texts(".member .state")[2:], ["Ashore", "Ashore"])


def ask_for_menu(game, point, **more):
    """Chromium on Linux doesn't send this for a Control-click or for a long touch, as others do."""
    init = json.dumps({"bubbles": True, "cancelable": True, "clientX": point[0], "clientY": point[1], **more})
    game.tab.run(f"document.querySelector('#estuary').dispatchEvent(new PointerEvent('contextmenu', {init}))")


def each_kind_of_right_click_takes_one_stone_and_opens_no_menu(start):
    game = start(1)
    for space in [(4, 4), (4, 4), (4, 4), (8, 4)]:
        game.throw("cobble", space)
    game.right_click((4, 4))
    expect(game.tide(), "Tide 3")
    game.right_click((4, 4), pointerType="pen")
    expect(game.tide(), "Tide 2")

    point = game.point((4, 4))
    game.send("mousePressed", point, button="left", clickCount=1, modifiers=CONTROL)
    ask_for_menu(game, point, ctrlKey=True)
    game.send("mouseReleased", point, button="left", clickCount=1, modifiers=CONTROL)
    expect((game.news(), game.tide()), ("The cobble is back on the sandbank.", "Tide 1"))

    # A lost game ignores it, and its card is over the estuary too.
    for _ in range(3):
        game.throw("cobble", (1, 1))
    game.call()
    game.right_click((1, 1))
    game.click(game.middle(".ending h2"), "right")
    expect((game.tide(), game.texts(".ending h2")), ("Tide 4", ["Cut off by the tide"]))
    expect(game.tab.run("menus.length >= 4 && menus.every(event => event.defaultPrevented)"), True)


def a_pen_takes_one_stone_if_it_keeps_still_and_a_mouse_just_throws(start):
    game = start(1)
    for _ in range(2):
        game.throw("cobble", (4, 4))

    def hold(pointer, stray):
        x, y = game.point((4, 4))
        game.send("mouseMoved", (x, y), pointerType=pointer)
        game.send("mousePressed", (x, y), pointerType=pointer, button="left", clickCount=1)
        for offset in (stray, 0, 2):
            game.send("mouseMoved", (x + offset, y), pointerType=pointer, button="left")
            time.sleep(0.8)
        game.send("mouseReleased", (x, y), pointerType=pointer, button="left", clickCount=1)
        game.send("mouseMoved", (x + 1, y), pointerType=pointer)

    hold("pen", stray=20)
    expect((game.tide(), game.news()[:15]), ("Tide 2", "The cobble will"))
    hold("pen", stray=4)
    expect((game.tide(), game.news()), ("Tide 1", "The cobble is back on the sandbank."))
    hold("mouse", stray=4)
    game.tab.wait_for("document.querySelector('.gauge strong').textContent == 'Tide 2'")


def the_menu_that_a_phone_offers_on_a_long_touch_takes_nothing(start):
    game = start(1)
    for _ in range(2):
        game.throw("cobble", (4, 4))
    x, y = game.point((4, 4))
    game.tab.send("Input.dispatchTouchEvent", type="touchStart", touchPoints=[{"x": x, "y": y}])
    ask_for_menu(game, (x, y), pointerType="touch")
    game.tab.wait_for("document.querySelector('.gauge strong').textContent == 'Tide 1'")
    game.tab.send("Input.dispatchTouchEvent", type="touchEnd", touchPoints=[])
    ask_for_menu(game, (x, y), pointerType="touch", button=2)
    expect((game.tide(), game.news()), ("Tide 1", "The cobble is back on the sandbank."))


CHECKS = [
    an_early_throw_no_longer_counts,
    it_lasts_through_a_reload_and_undo_steps_back_without_it,
    an_old_stone_stays,
    a_slab_is_taken_from_where_it_lies,
    a_rock_from_the_shore_goes_back_there,
    each_kind_of_right_click_takes_one_stone_and_opens_no_menu,
    a_pen_takes_one_stone_if_it_keeps_still_and_a_mouse_just_throws,
    the_menu_that_a_phone_offers_on_a_long_touch_takes_nothing,
]

with open_site() as (tab, address):
    tab.send("Emulation.setEmulatedMedia", features=[{"name": "prefers-reduced-motion", "value": "reduce"}])
    for check in CHECKS:
        check(lambda number: Game(tab, address, number))
