"""Opens the built site in Chromium, for what a page test can't do to a browser."""
import contextlib
import functools
import http.server
import json
import os
import shutil
import signal
import subprocess
import tempfile
import threading
import time


class Host(http.server.SimpleHTTPRequestHandler):
    def do_GET(self):
        if not os.path.isfile(self.translate_path(self.path)):
            self.path = "/index.html"
        super().do_GET()

    def log_message(self, *_):
        pass


@functools.cache
def serve_site():
    """Serves until the script ends, and returns the site's address."""
    host = functools.partial(Host, directory=os.environ["SITE"])
    server = http.server.ThreadingHTTPServer(("127.0.0.1", 0), host)
    threading.Thread(target=server.serve_forever, daemon=True).start()
    return f"http://127.0.0.1:{server.server_port}"


@contextlib.contextmanager
def open_browser(*flags, text_size=16):
    """Gives a browser with one blank tab and nothing saved."""
    with tempfile.TemporaryDirectory(ignore_cleanup_errors=True) as profile:
        browser = Chromium(serve_site(), profile, f"--blink-settings=defaultFontSize={text_size}", *flags)
        try:
            browser.start()
            yield browser
        finally:
            browser.kill()


def matches(selector):
    """A script for the list of the elements that match."""
    return f"[...document.querySelectorAll({json.dumps(selector)})]"


def exists(selector):
    return f"{matches(selector)}.length > 0"


def texts(selector):
    return f"{matches(selector)}.map(it => it.textContent)"


class Chromium:
    def __init__(self, site, profile, *flags):
        program = os.environ.get("CHROME_PATH") or shutil.which("chromium")
        assert program, "Put chromium on the PATH, or name it in CHROME_PATH."
        self.command = [
            program,
            "--headless",
            "--no-sandbox",
            "--disable-background-networking",
            "--remote-debugging-pipe",
            f"--user-data-dir={profile}",
            *flags,
        ]
        self.site = site
        self.last_id = 0

    def start(self):
        self.session = {}

        # Chromium reads its commands from descriptor 3, and answers on 4.
        self.process = subprocess.Popen(
            ["sh", "-c", 'exec "$@" 3<&0 4>&1 </dev/null >/dev/null 2>&1', "sh", *self.command],
            stdin=subprocess.PIPE,
            stdout=subprocess.PIPE,
            start_new_session=True,
        )
        target = self.call("Target.createTarget", url="about:blank")
        self.session = self.call("Target.attachToTarget", flatten=True, **target)

    def kill(self):
        """Stops the browser as a crash would. It keeps its profile, and can be started again."""
        os.killpg(self.process.pid, signal.SIGKILL)
        self.process.wait()

    def call(self, method, **params):
        self.last_id += 1
        request = {"id": self.last_id, "method": method, "params": params, **self.session}
        self.process.stdin.write(json.dumps(request).encode() + b"\0")
        self.process.stdin.flush()
        while (reply := self.next_message()).get("id") != self.last_id:
            pass
        assert "result" in reply, reply
        return reply["result"]

    def next_message(self):
        message = bytearray()
        while (byte := self.process.stdout.read(1)) != b"\0":
            assert byte, "Chromium stopped."
            message += byte
        return json.loads(message)

    def evaluate(self, script):
        reply = self.call("Runtime.evaluate", expression=script, returnByValue=True, awaitPromise=True)
        assert "exceptionDetails" not in reply, reply
        return reply["result"].get("value")

    def visit(self, address):
        # Otherwise the old page could be taken for the new one.
        self.evaluate("document.body.replaceChildren()")
        self.call("Page.navigate", url=self.site + address)
        self.wait_for(exists("h1"))

    def resize(self, width, height):
        size = {"width": width, "height": height, "deviceScaleFactor": 1, "mobile": False}
        self.call("Emulation.setDeviceMetricsOverride", **size)

    def click(self, label):
        self.evaluate(
            f"{matches('button, label')}.find(it => (it.ariaLabel ?? it.textContent) == {json.dumps(label)}).click()"
        )
        self.draw()

    def draw(self):
        """Lets the page show what has just changed."""
        self.evaluate("new Promise(done => requestAnimationFrame(() => requestAnimationFrame(done)))")

    def wait_for(self, script, wanted=True):
        deadline = time.monotonic() + 30
        while (found := self.evaluate(script)) != wanted:
            assert time.monotonic() < deadline, f"{script} gives {found}, and not {wanted}"
            time.sleep(0.02)
