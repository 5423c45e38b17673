"""Serves the built site on the loopback address, and drives it in Chromium.

A page test's tabs take turns, and its clock stands still. These tabs run side by side, in real time.
"""
import contextlib
import fcntl
import functools
import http.server
import itertools
import json
import os
import queue
import shutil
import subprocess
import tempfile
import threading
import time

PATIENCE = 120  # Seconds.

# Each page starts on Monday, March 1, 2027, as in the page tests.
HELPERS = """
const ahead = Date.UTC(2027, 2, 1, 9) - %d, realNow = Date.now;
Date.now = () => realNow() + ahead;
window.texts = selector => [...document.querySelectorAll(selector)]
  .map(it => it.textContent.replace(/\\s+/g, " ").trim());
window.control = name => [...document.querySelectorAll("button, a, input, textarea")].findLast(
  it => [it.ariaLabel, it.textContent, it.closest("label")?.textContent].some(text => text?.trim() == name));
window.enter = (name, text) => {
  control(name).value = text;
  control(name).dispatchEvent(new Event("input", { bubbles: true }));
};
window.choose = (name, text) => {
  const field = document.querySelector("input[type=file]"), chosen = new DataTransfer();
  chosen.items.add(new File([text], name));
  field.files = chosen.files;
  field.dispatchEvent(new Event("change", { bubbles: true }));
};
""" % (time.time() * 1000)


class Site(http.server.SimpleHTTPRequestHandler):
    def do_GET(self):
        if self.path == "/hold":
            self.server.hold.wait()
            self.server.hold.wait()
        if not os.path.isfile(self.translate_path(self.path)):
            self.path = "/index.html"
        super().do_GET()

    def log_message(self, *_):
        pass


class Browser:
    def __init__(self, server, profile):
        self.address, self.hold = f"http://127.0.0.1:{server.server_port}", server.hold
        self.ids, self.replies = itertools.count(1), {}
        (its_input, self.output), (self.input, its_output) = os.pipe(), os.pipe()

        def connect():
            ends = [fcntl.fcntl(end, fcntl.F_DUPFD, 5) for end in (its_input, its_output)]
            os.dup2(ends[0], 3)
            os.dup2(ends[1], 4)

        program = os.environ.get("CHROME_PATH") or os.environ.get("CHROME") or shutil.which("chromium")
        self.process = subprocess.Popen(
            [program, "--headless", "--no-sandbox", "--remote-debugging-pipe", f"--user-data-dir={profile}"],
            preexec_fn=connect, close_fds=False, stderr=subprocess.DEVNULL, env={**os.environ, "TZ": "UTC"})
        os.close(its_input)
        os.close(its_output)
        threading.Thread(target=self.listen, daemon=True).start()

    def listen(self):
        rest = b""
        while piece := os.read(self.input, 1 << 20):
            *messages, rest = (rest + piece).split(b"\0")
            for message in map(json.loads, messages):
                if "id" in message:
                    self.replies.pop(message["id"]).put(message)

    def start(self, method, session=None, **params):
        """Sends a command, and returns a function that waits for its result."""
        id, reply = next(self.ids), queue.Queue()
        self.replies[id] = reply
        command = {"id": id, "method": method, "params": params, **({"sessionId": session} if session else {})}
        with open(self.output, "wb", closefd=False) as pipe:
            pipe.write(json.dumps(command).encode() + b"\0")

        def result():
            try:
                message = reply.get(timeout=PATIENCE)
            except queue.Empty:
                raise AssertionError("the tab has crashed or hung") from None
            assert "result" in message, message
            return message["result"]

        return result

    def open_tab(self, path):
        return Tab(self, path)


class Tab:
    def __init__(self, browser, path):
        self.browser = browser
        self.target = browser.start("Target.createTarget", url="about:blank", newWindow=True)()["targetId"]
        self.session = browser.start("Target.attachToTarget", targetId=self.target, flatten=True)()["sessionId"]
        self.call("Page.enable")
        self.call("Page.addScriptToEvaluateOnNewDocument", source=HELPERS)
        self.visit(path)

    def call(self, method, **params):
        return self.browser.start(method, self.session, **params)()

    def start(self, script):
        """Starts a script, and returns a function that waits for its value."""
        result = self.browser.start(
            "Runtime.evaluate", self.session, expression=script, returnByValue=True, awaitPromise=True)

        def value():
            reply = result()
            assert "exceptionDetails" not in reply, (script[:200], reply["result"].get("description"))
            return reply["result"].get("value")

        return value

    def run(self, script):
        return self.start(script)()

    @contextlib.contextmanager
    def busy(self, before="", after=""):
        """Keeps the tab busy for as long as the block takes, with no pause from one script to the other."""
        done = self.start(f"{{ {before}; const it = new XMLHttpRequest(); it.open('GET', '/hold', false); it.send(); {after} }}")
        self.browser.hold.wait()
        yield
        self.browser.hold.wait()
        done()

    def wait_for(self, condition):
        deadline = time.monotonic() + PATIENCE
        while not self.run(f"Boolean({condition})"):
            assert time.monotonic() < deadline, f"never true: {condition}"
            time.sleep(0.02)

    def visit(self, path):
        self.run("window.isOld = true")
        self.call("Page.navigate", url=self.browser.address + path)
        self.wait_for("!window.isOld && document.querySelector('main, [role=alert]')")

    def click(self, name):
        self.wait_for(f"control({json.dumps(name)})")
        self.run(f"control({json.dumps(name)}).click()")

    def type(self, name, text):
        self.wait_for(f"control({json.dumps(name)})")
        self.run(f"enter({json.dumps(name)}, {json.dumps(text)})")

    def choose_file(self, name, text):
        self.run(f"choose({json.dumps(name)}, {json.dumps(text)})")

    def texts(self, selector):
        return self.run(f"texts({json.dumps(selector)})")

    def close(self):
        self.browser.start("Target.closeTarget", targetId=self.target)()

    def count(self, selector):
        return self.run(f"document.querySelectorAll({json.dumps(selector)}).length")


@contextlib.contextmanager
def open_browser():
    """Gives a browser with nothing saved, for the site that's in $SITE."""
    server = http.server.ThreadingHTTPServer(("127.0.0.1", 0), functools.partial(Site, directory=os.environ["SITE"]))
    server.hold = threading.Barrier(2, timeout=PATIENCE)
    threading.Thread(target=server.serve_forever, daemon=True).start()
    with tempfile.TemporaryDirectory(ignore_cleanup_errors=True) as profile:
        browser = Browser(server, profile)
        try:
            yield browser
        finally:
            browser.process.terminate()
            browser.process.wait()
            server.shutdown()
