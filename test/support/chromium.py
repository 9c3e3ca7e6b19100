"""Opens the built site in Chromium, for the few things that a page test can't do to it."""

import contextlib
import http.server
import json
import os
import shutil
import subprocess
import sys
import tempfile
import threading
import time

FOLDER = "/games/moon/"

CREST, TROUGH = ".wave:has(.crest)", ".wave:has(.trough)"


def skip(reason):
    with open(os.environ["SKIP_FILE"], "w") as file:
        file.write(reason)
    sys.exit(0)


def becomes_true(condition, seconds=20):
    deadline = time.monotonic() + seconds
    while not condition():
        if time.monotonic() > deadline:
            return False
        time.sleep(0.1)
    return True


class Site(http.server.SimpleHTTPRequestHandler):
    """Serves the site from a folder, as a host of many games would."""

    def __init__(self, *arguments):
        super().__init__(*arguments, directory=os.environ["SITE"])

    def do_GET(self):
        if not self.path.startswith(FOLDER):
            return self.send_error(404)
        self.path = "/" + self.path.removeprefix(FOLDER)
        super().do_GET()

    def log_message(self, *_):
        pass


class Tab:
    """Speaks the DevTools protocol, in which each message is JSON that ends with a zero byte."""

    def __init__(self, chromium):
        self.chromium = chromium
        self.last_id = 0
        target = self.tell_browser("Target.createTarget", url="about:blank")
        self.session = self.tell_browser("Target.attachToTarget", **target, flatten=True)

    def request(self, method, params, session):
        self.last_id += 1
        message = {"id": self.last_id, "method": method, "params": params, **session}
        self.chromium.stdin.write(json.dumps(message).encode() + b"\0")
        self.chromium.stdin.flush()
        while (reply := self.receive()).get("id") != self.last_id:
            pass
        assert "error" not in reply, f"{method} failed: {reply['error']}"
        return reply["result"]

    def receive(self):
        message = bytearray()
        while (byte := self.chromium.stdout.read(1)) != b"\0":
            assert byte, "Chromium has stopped"
            message += byte
        return json.loads(message)

    def tell_browser(self, method, **params):
        return self.request(method, params, {})

    def tell(self, method, **params):
        return self.request(method, params, self.session)

    def evaluate(self, code):
        reply = self.tell("Runtime.evaluate", expression=code, returnByValue=True, awaitPromise=True)
        assert "exceptionDetails" not in reply, reply["exceptionDetails"]
        return reply["result"].get("value")

    def visit(self, address):
        self.evaluate("window.isLeft = true")
        self.tell("Page.navigate", url=address)
        is_painted = "!window.isLeft && !!document.querySelector('canvas[width]')"
        assert becomes_true(lambda: self.evaluate(is_painted)), "the pond was never painted"

    def visit_pond(self, key):
        self.visit(self.evaluate(f"new URL('?pond={key}', location).href"))

    def open_another(self):
        """Opens this page in a second tab, behind this one."""
        other = Tab(self.chromium)
        other.visit(self.evaluate("location.href"))
        self.tell("Page.bringToFront")
        return other

    def box(self, selector):
        element = f"document.querySelector({selector!r})"
        assert becomes_true(lambda: self.evaluate(f"!!{element}")), f"there's no {selector}"
        return self.evaluate(f"{element}.getBoundingClientRect().toJSON()")

    def point_along(self, selector, share=0.5):
        """The point that's this share of the way across an element, and halfway down it."""
        box = self.box(selector)
        return {"x": box["x"] + box["width"] * share, "y": box["y"] + box["height"] / 2}

    def click(self, *selectors, share=0.5, button="left", count=1):
        """A count of 2 makes it the second half of a double click."""
        for selector in selectors:
            mouse = {"button": button, "clickCount": count, **self.point_along(selector, share)}
            for step in ["mousePressed", "mouseReleased"]:
                self.tell("Input.dispatchMouseEvent", type=step, **mouse)

    def resize(self, width, height, is_mobile=False):
        size = {"width": width, "height": height, "deviceScaleFactor": 1, "mobile": is_mobile}
        self.tell("Emulation.setDeviceMetricsOverride", **size)

    def become_phone(self):
        self.resize(390, 760, is_mobile=True)
        self.tell("Emulation.setTouchEmulationEnabled", enabled=True)

    def put_finger(self, selector, share=0.5, step="touchStart"):
        point = self.point_along(selector, share)
        self.tell("Input.dispatchTouchEvent", type=step, touchPoints=[point])

    def lift_finger(self, step="touchEnd"):
        self.tell("Input.dispatchTouchEvent", type=step, touchPoints=[])

    def tap(self, selector, share=0.5):
        self.put_finger(selector, share)
        self.lift_finger()

    def choose_beat(self, beat):
        end = int(self.evaluate("document.querySelector('[role=slider]').ariaValueMax"))
        self.click("[role=slider]", share=beat / end)

    def press(self, code, key, modifiers=0):
        """Presses the key in the position `code`, on a layout where it types `key`."""
        for step in ["keyDown", "keyUp"]:
            self.tell("Input.dispatchKeyEvent", type=step, code=code, key=key, modifiers=modifiers)

    def still_first_pond(self):
        self.click(".wait", ".wait", "#square-2-2")

    def figures(self):
        """The ripples, the touches, the par and the beat."""
        self.evaluate("new Promise(requestAnimationFrame)")
        return self.evaluate("Array.from(document.querySelectorAll('.figures dd'), it => +it.textContent)")

    def touches(self):
        return self.figures()[1]

    def beat(self):
        return self.figures()[3]


@contextlib.contextmanager
def open_pond(key, flags=()):
    """Gives a tab in a browser of its own, once the pond has been painted."""
    program = os.environ.get("CHROME_PATH") or shutil.which("chromium") or skip("no Chromium")
    server = http.server.ThreadingHTTPServer(("127.0.0.1", 0), Site)
    threading.Thread(target=server.serve_forever, daemon=True).start()
    with tempfile.TemporaryDirectory(ignore_cleanup_errors=True) as profile:
        # The protocol's pipes are files 3 and 4, and Chromium stops when they're closed. It's shown
        # only this site, and its sandbox won't start in a container.
        chromium = subprocess.Popen(
            ["sh", "-c", 'exec "$@" 3<&0 4>&1 >/dev/null 2>&1', "sh", program, "--headless"]
            + ["--remote-debugging-pipe", "--no-sandbox", f"--user-data-dir={profile}", *flags],
            stdin=subprocess.PIPE,
            stdout=subprocess.PIPE,
        )
        try:
            tab = Tab(chromium)
            tab.visit(f"http://127.0.0.1:{server.server_port}{FOLDER}?pond={key}")
            yield tab
        finally:
            chromium.stdin.close()
            chromium.wait()
            server.shutdown()
