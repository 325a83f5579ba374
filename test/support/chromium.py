"""Drives the built site in Chromium, for what a page test can't do: tabs that act at the same
moment, sheets of paper and forced colors."""
import base64
import fcntl
import functools
import http.server
import json
import os
import shutil
import signal
import subprocess
import sys
import tempfile
import threading
import time


class QuietHandler(http.server.SimpleHTTPRequestHandler):
    def log_message(self, *_):
        pass


class Chromium:
    """Serves the site on the loopback address, and runs a headless browser until the block ends."""

    def __enter__(self):
        names = [os.environ.get("CHROME"), os.environ.get("CHROME_PATH"), "chromium", "google-chrome"]
        program = next(filter(None, map(shutil.which, filter(None, names))), None)
        if program is None:
            sys.exit("Chromium isn't on PATH, or named by CHROME_PATH.")

        signal.alarm(600)
        handler = functools.partial(QuietHandler, directory=os.environ["SITE"])
        self.server = http.server.ThreadingHTTPServer(("127.0.0.1", 0), handler)
        threading.Thread(target=self.server.serve_forever, daemon=True).start()
        self.origin = f"http://127.0.0.1:{self.server.server_port}"

        # Chromium reads commands from descriptor 3 and answers on 4. It quits when 3 is closed.
        (their_input, our_output), (our_input, their_output) = os.pipe(), os.pipe()

        def connect():
            ends = [fcntl.fcntl(end, fcntl.F_DUPFD, 10) for end in (their_input, their_output)]
            os.dup2(ends[0], 3)
            os.dup2(ends[1], 4)

        self.profile = tempfile.mkdtemp()
        self.process = subprocess.Popen(
            [program, "--headless", "--no-sandbox", "--disable-gpu", "--remote-debugging-pipe",
             "--disable-background-networking", f"--user-data-dir={self.profile}"],
            preexec_fn=connect, close_fds=False, stdout=subprocess.DEVNULL, stderr=subprocess.DEVNULL,
        )
        os.close(their_input)
        os.close(their_output)
        self.commands, self.replies = open(our_output, "wb"), open(our_input, "rb", buffering=0)
        self.unread, self.answers, self.sent = b"", {}, 0
        return self

    def __exit__(self, *_):
        self.send("Browser.close")
        self.process.wait()
        self.server.shutdown()
        shutil.rmtree(self.profile, ignore_errors=True)

    def send(self, method, session=None, **params):
        """Sends a command without waiting, and returns the number to pass to `answer`."""
        self.sent += 1
        message = {"id": self.sent, "method": method, "params": params}
        if session:
            message["sessionId"] = session
        self.commands.write(json.dumps(message).encode() + b"\0")
        self.commands.flush()
        return self.sent

    def answer(self, number):
        while number not in self.answers:
            more = self.replies.read(1 << 20)
            assert more, "Chromium has quit"
            *whole, self.unread = (self.unread + more).split(b"\0")
            self.answers.update((reply.get("id"), reply) for reply in map(json.loads, whole))
        reply = self.answers.pop(number)
        assert "error" not in reply, reply
        return reply["result"]

    def call(self, method, session=None, **params):
        return self.answer(self.send(method, session, **params))

    def new_tabs(self, count):
        """Blank tabs that share their storage, in a browser that has never opened the page."""
        context = self.call("Target.createBrowserContext")["browserContextId"]
        return [Tab(self, context) for _ in range(count)]


class Tab:
    def __init__(self, browser, context):
        self.browser, self.context = browser, context
        made = browser.call("Target.createTarget", url="about:blank", browserContextId=context, newWindow=True)
        self.session = browser.call("Target.attachToTarget", targetId=made["targetId"], flatten=True)["sessionId"]
        self.call("Emulation.setFocusEmulationEnabled", enabled=True)
        self.resize(1280, 800)

    def call(self, method, **params):
        return self.browser.call(method, self.session, **params)

    def close_with_others(self):
        self.browser.call("Target.disposeBrowserContext", browserContextId=self.context)

    def resize(self, width, height):
        self.call("Emulation.setDeviceMetricsOverride", width=width, height=height, deviceScaleFactor=1, mobile=False)

    def evaluate(self, script):
        reply = self.call("Runtime.evaluate", expression=script, returnByValue=True, awaitPromise=True)
        assert "exceptionDetails" not in reply, reply
        return reply["result"].get("value")

    def wait_for(self, script):
        deadline = time.monotonic() + 60
        while not self.evaluate(f"!!({script})"):
            assert time.monotonic() < deadline, f"never true: {script}"
            time.sleep(0.01)

    def start_visit(self, address):
        return self.browser.send("Page.navigate", self.session, url=self.browser.origin + address)

    def wait_for_page(self):
        """Waits until the page is drawn, and has taken in any link."""
        self.wait_for("document.querySelector('h1') && !location.hash")
        self.evaluate("new Promise(done => requestAnimationFrame(() => requestAnimationFrame(done)))")

    def visit(self, address):
        self.browser.answer(self.start_visit(address))
        self.wait_for_page()

    def texts(self, selector):
        return self.evaluate(f"[...document.querySelectorAll({json.dumps(selector)})].map(it => it.textContent)")

    def hover(self, selector):
        x, y = self.evaluate(f"""{{
            const element = document.querySelector({json.dumps(selector)});
            element.scrollIntoView({{block: "nearest"}});
            const box = element.getBoundingClientRect();
            [box.x + box.width / 2, box.y + box.height / 2]
        }}""")
        self.call("Input.dispatchMouseEvent", type="mouseMoved", x=x, y=y)
        return x, y

    def click(self, selector):
        x, y = self.hover(selector)
        for kind in ["mousePressed", "mouseReleased"]:
            self.call("Input.dispatchMouseEvent", type=kind, x=x, y=y, button="left", clickCount=1)


def appeal(appellant, judges=3, points=2):
    """An appeal against Harbor Ferries that needs all of its points, with every view Yes."""
    seats, ids = range(1, judges + 1), range(2, points + 2)
    parts = [{"id": id, "title": f"Point {id - 1} holds"} for id in ids]
    return {
        "appellant": appellant,
        "respondent": "Harbor Ferries",
        "outline": {"id": 1, "title": "The appeal succeeds", "parts": parts},
        "bench": [{"id": seat, "name": f"Judge {seat}"} for seat in seats],
        "views": [[{"judge": seat, "point": id}, "yes"] for seat in seats for id in ids],
    }


def link_to(appeal):
    return "/#appeal=" + base64.urlsafe_b64encode(json.dumps(appeal).encode()).decode().rstrip("=")
