#!/usr/bin/env python3
"""Aims and throws on the built site with a mouse, a finger and a pen. A test's tab has no pen."""
import fcntl
import functools
import http.server
import json
import os
import random
import shutil
import signal
import subprocess
import sys
import tempfile
import threading
import time
from collections import namedtuple

# `preview` is the space that the ghost of the rock is on.
View = namedtuple("View", "preview says_tap_again has_thrown")

# First Stones' spaces, as so many across and a row from 0. LAND is outside the picture.
NEAR, FAR, LAND = (4, 3), (8, 3), None


class Tab:
    """A tab of Chromium, driven by its DevTools protocol over a pair of pipes."""

    def __init__(self, chromium, profile):
        (commands, self.to_browser), (from_browser, replies) = os.pipe(), os.pipe()

        def hand_over_pipes():
            for number, pipe in enumerate([fcntl.fcntl(end, fcntl.F_DUPFD, 10) for end in (commands, replies)]):
                os.dup2(pipe, 3 + number)

        # Chromium's own sandbox can't start for root, and it's shown nothing but this site.
        flags = ["--headless", "--remote-debugging-pipe", f"--user-data-dir={profile}", "--no-sandbox"]

        # It says that it has a mouse, as a laptop with a touch screen does.
        flags.append("--blink-settings=primaryHoverType=2,availableHoverTypes=2")
        self.browser = subprocess.Popen(
            [chromium, *flags], preexec_fn=hand_over_pipes, close_fds=False, stderr=subprocess.DEVNULL
        )
        os.close(commands)
        os.close(replies)
        self.from_browser, self.unread, self.sent, self.session = from_browser, b"", 0, {}
        target = self.send("Target.createTarget", url="about:blank")
        self.session = self.send("Target.attachToTarget", flatten=True, **target)
        self.send("Emulation.setDeviceMetricsOverride", width=1280, height=760, deviceScaleFactor=1, mobile=False)

    def send(self, method, **params):
        self.sent += 1
        message = {"id": self.sent, "method": method, "params": params, **self.session}
        os.write(self.to_browser, json.dumps(message).encode() + b"\0")
        while True:
            while b"\0" not in self.unread:
                self.unread += os.read(self.from_browser, 65536) or sys.exit("Chromium has gone")
            text, self.unread = self.unread.split(b"\0", 1)
            reply = json.loads(text)
            if reply.get("id") == self.sent:
                return reply["result"] if "result" in reply else sys.exit(f"{method}: {reply}")

    def run(self, script):
        reply = self.send("Runtime.evaluate", expression=script, returnByValue=True, awaitPromise=True)
        assert "exceptionDetails" not in reply, reply
        return reply["result"].get("value")

    def wait_for(self, condition):
        while not self.run(f"Boolean({condition})"):
            time.sleep(0.05)

    def close(self):
        # It ends when its pipe does.
        os.close(self.to_browser)
        self.browser.wait()


class Game:
    def __init__(self, tab, address):
        self.tab = tab

        # It goes by a blank page, so that the last game isn't taken for this one.
        tab.send("Page.navigate", url="about:blank")
        tab.send("Page.navigate", url=f"{address}/?estuary=1")
        tab.wait_for("document.querySelector('[data-space]')")
        self.points = {space: self.middle(f"[data-space='{space[0]},{space[1]}']") for space in (NEAR, FAR)}
        self.points[LAND] = self.middle("h1")

    def middle(self, selector):
        box = self.tab.run(f'document.querySelector("{selector}").getBoundingClientRect().toJSON()')
        return {"x": box["x"] + box["width"] / 2, "y": box["y"] + box["height"] / 2}

    def send(self, kind, pointer, space, **more):
        self.tab.send("Input.dispatchMouseEvent", type=kind, pointerType=pointer, **self.points[space], **more)

    def hover(self, pointer, space):
        self.send("mouseMoved", pointer, space)

    def press(self, pointer, start, end):
        if pointer == "finger":
            self.tab.send("Input.dispatchTouchEvent", type="touchStart", touchPoints=[self.points[start]])
            self.tab.send("Input.dispatchTouchEvent", type="touchEnd", touchPoints=[])
            return

        # It has no pressure, as a light touch may not, and it wobbles even if it stays on its space.
        self.send("mousePressed", pointer, start, button="left", clickCount=1)
        self.send("mouseMoved", pointer, end, button="left")
        self.send("mouseReleased", pointer, end, button="left", clickCount=1)

    def touch(self, space):
        """A pen that can't hover is first heard of as it touches, and leaves as soon as it lifts."""
        self.press("pen", space, space)
        self.hover("pen", LAND)

    def undo(self):
        self.tab.run("document.querySelector('.orders button:nth-child(2)').click()")

    def view(self):
        ghost, news, can_undo = self.tab.run("""new Promise(requestAnimationFrame).then(() => [
            document.querySelector('.ghost-rock')?.getAttribute('transform'),
            document.querySelector('.news').innerText,
            !document.querySelector('.orders button:nth-child(2)').disabled,
        ])""")
        preview = {None: None, "translate(456 269)": NEAR, "translate(744 269)": FAR}[ghost]
        return View(preview, "Tap it again to throw" in news, can_undo)

    def expect(self, wanted, when):
        found = self.view()
        if found != wanted:
            sys.exit(f"{when}: expected {wanted}, and found {found}")


def a_pen_that_cannot_hover_aims_first(game):
    game.touch(NEAR)
    game.expect(View(NEAR, True, False), "after a pen's first touch")
    game.touch(FAR)
    game.expect(View(FAR, True, False), "after a touch on another space")
    game.touch(FAR)
    game.tab.wait_for("document.querySelector('.gauge strong').innerText == 'Tide 1'")
    game.expect(View(None, False, True), "after a second touch there")
    assert game.tab.run("""document.querySelector("[data-space='8,3']").textContent""") == "+6"


def only_a_mouse_throws_without_a_preview(game):
    """Whatever has come before, a touch throws just when its space has the preview, and else aims.

    An aim that was made by touch says so, and stays when its pointer goes. One made by hovering goes too.
    """
    gestures = [("hover", pointer, space, space) for pointer in ("mouse", "pen") for space in (NEAR, FAR)]
    gestures += [("leave", pointer, LAND, LAND) for pointer in ("mouse", "pen", "pen")]
    gestures += [("press", pointer, space, space) for pointer in ("finger", "pen") for space in (NEAR, FAR)]
    gestures += [("press", "mouse", NEAR, NEAR), ("press", "mouse", NEAR, FAR), ("press", "pen", NEAR, FAR)]
    aim, is_by_touch, over_picture, done = None, False, set(), []
    for gesture in random.Random(1).choices(gestures, k=250):
        kind, pointer, start, end = gesture
        done.append(gesture)
        throws = kind == "press" and start == end and (pointer == "mouse" or aim == start)
        if kind == "press":
            game.press(pointer, start, end)
            aim, is_by_touch = (None, False) if throws else (end, pointer != "mouse")
        elif kind == "hover":
            game.hover(pointer, end)
            aim, is_by_touch = end, is_by_touch and aim == end
        else:
            game.hover(pointer, LAND)
            if pointer in over_picture and not is_by_touch:
                aim = None

        (over_picture.discard if kind == "leave" else over_picture.add)(pointer)
        game.expect(View(aim, is_by_touch, throws), f"after {done[-3:]}")
        if throws:
            game.undo()


class Site(http.server.SimpleHTTPRequestHandler):
    def log_message(self, *_):
        pass


def main():
    named = [os.environ.get("CHROME"), os.environ.get("CHROME_PATH"), "chromium", "google-chrome"]
    chromium = next(filter(None, (shutil.which(name) for name in named if name)), None)
    if chromium is None:
        sys.exit("Chromium wasn't found on PATH, or by CHROME or CHROME_PATH")

    signal.signal(signal.SIGALRM, lambda *_: sys.exit("this took over four minutes"))
    signal.alarm(240)
    server = http.server.ThreadingHTTPServer(("127.0.0.1", 0), functools.partial(Site, directory=os.environ["SITE"]))
    with tempfile.TemporaryDirectory(ignore_cleanup_errors=True) as profile:
        tab = Tab(chromium, profile)
        threading.Thread(target=server.serve_forever, daemon=True).start()
        try:
            for check in (only_a_mouse_throws_without_a_preview, a_pen_that_cannot_hover_aims_first):
                check(Game(tab, f"http://127.0.0.1:{server.server_port}"))
        finally:
            tab.close()


main()
