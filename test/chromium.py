"""A real browser, for the scripts beside this."""
import contextlib
import fcntl
import functools
import http.server
import json
import os
import shutil
import signal
import subprocess
import sys
import tempfile
import threading
import time


class Tab:
    """A tab of Chromium, driven by its DevTools protocol over a pair of pipes."""

    def __init__(self, chromium, profile):
        (commands, self.to_browser), (from_browser, replies) = os.pipe(), os.pipe()

        def hand_over_pipes():
            for number, pipe in enumerate([fcntl.fcntl(end, fcntl.F_DUPFD, 10) for end in (commands, replies)]):
                os.dup2(pipe, 3 + number)

        # Chromium's own sandbox can't start for root, and it's shown nothing but this site.
        flags = ["--headless", "--remote-debugging-pipe", f"--user-data-dir={profile}", "--no-sandbox"]

        # It says that it has a mouse, as a laptop with a touch screen does.
        flags.append("--blink-settings=primaryHoverType=2,availableHoverTypes=2")
        self.browser = subprocess.Popen(
            [chromium, *flags], preexec_fn=hand_over_pipes, close_fds=False, stderr=subprocess.DEVNULL
        )
        os.close(commands)
        os.close(replies)
        self.from_browser, self.unread, self.sent, self.session = from_browser, b"", 0, {}
        target = self.send("Target.createTarget", url="about:blank")
        self.session = self.send("Target.attachToTarget", flatten=True, **target)
        self.resize(1280, 760)

    def send(self, method, **params):
        self.sent += 1
        message = {"id": self.sent, "method": method, "params": params, **self.session}
        os.write(self.to_browser, json.dumps(message).encode() + b"\0")
        while True:
            while b"\0" not in self.unread:
                self.unread += os.read(self.from_browser, 65536) or sys.exit("Chromium has gone")
            text, self.unread = self.unread.split(b"\0", 1)
            reply = json.loads(text)
            if reply.get("id") == self.sent:
                return reply["result"] if "result" in reply else sys.exit(f"{method}: {reply}")

    def run(self, script):
        reply = self.send("Runtime.evaluate", expression=script, returnByValue=True, awaitPromise=True)
        assert "exceptionDetails" not in reply, reply
        return reply["result"].get("value")

    def wait_for(self, condition):
        while not self.run(f"Boolean({condition})"):
            time.sleep(0.05)

    def visit(self, address):
        # The page that's leaving is marked, so that it isn't taken for the new one.
        self.run("isLeaving = true")
        self.send("Page.navigate", url=address)
        self.wait_for("!window.isLeaving")

    def resize(self, width, height):
        self.send("Emulation.setDeviceMetricsOverride", width=width, height=height, deviceScaleFactor=1, mobile=False)

    def close(self):
        # It ends when its pipe does.
        os.close(self.to_browser)
        self.browser.wait()


class Site(http.server.SimpleHTTPRequestHandler):
    def log_message(self, *_):
        pass


@contextlib.contextmanager
def open_site():
    """Serves the built site, and gives a blank tab and the site's address."""
    named = [os.environ.get("CHROME"), os.environ.get("CHROME_PATH"), "chromium", "google-chrome"]
    chromium = next(filter(None, (shutil.which(name) for name in named if name)), None)
    if chromium is None:
        sys.exit("Chromium wasn't found on PATH, or by CHROME or CHROME_PATH")

    signal.signal(signal.SIGALRM, lambda *_: sys.exit("this took over four minutes"))
    signal.alarm(240)
    server = http.server.ThreadingHTTPServer(("127.0.0.1", 0), functools.partial(Site, directory=os.environ["SITE"]))
    with tempfile.TemporaryDirectory(ignore_cleanup_errors=True) as profile:
        tab = Tab(chromium, profile)
        threading.Thread(target=server.serve_forever, daemon=True).start()
        try:
            yield tab, f"http://127.0.0.1:{server.server_port}"
        finally:
            tab.close()
