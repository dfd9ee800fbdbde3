"""Opens the built site in Chromium, for what a page test can't do to a browser."""
import functools
import http.server
import json
import os
import shutil
import signal
import subprocess
import threading
import time


class Host(http.server.SimpleHTTPRequestHandler):
    def do_GET(self):
        if not os.path.isfile(self.translate_path(self.path)):
            self.path = "/index.html"
        super().do_GET()

    def log_message(self, *_):
        pass


def serve_site():
    """Serves until the script ends, and returns the site's address."""
    host = functools.partial(Host, directory=os.environ["SITE"])
    server = http.server.ThreadingHTTPServer(("127.0.0.1", 0), host)
    threading.Thread(target=server.serve_forever, daemon=True).start()
    return f"http://127.0.0.1:{server.server_port}"


class Chromium:
    """A browser with one tab. Leaving its `with` block kills it, as a crash would."""

    def __init__(self, site, profile, *flags):
        program = os.environ.get("CHROME_PATH") or shutil.which("chromium")
        assert program, "Put chromium on the PATH, or name it in CHROME_PATH."
        self.command = [
            program,
            "--headless",
            "--no-sandbox",
            "--disable-background-networking",
            "--remote-debugging-pipe",
            f"--user-data-dir={profile}",
            *flags,
        ]
        self.site = site
        self.last_id = 0
        self.session = {}

    def __enter__(self):
        # Chromium reads its commands from descriptor 3, and answers on 4.
        self.process = subprocess.Popen(
            ["sh", "-c", 'exec "$@" 3<&0 4>&1 </dev/null >/dev/null 2>&1', "sh", *self.command],
            stdin=subprocess.PIPE,
            stdout=subprocess.PIPE,
            start_new_session=True,
        )
        target = self.call("Target.createTarget", url="about:blank")
        self.session = self.call("Target.attachToTarget", flatten=True, **target)
        return self

    def __exit__(self, *_):
        os.killpg(self.process.pid, signal.SIGKILL)
        self.process.wait()

    def call(self, method, **params):
        self.last_id += 1
        request = {"id": self.last_id, "method": method, "params": params, **self.session}
        self.process.stdin.write(json.dumps(request).encode() + b"\0")
        self.process.stdin.flush()
        while (reply := self.next_message()).get("id") != self.last_id:
            pass
        assert "result" in reply, reply
        return reply["result"]

    def next_message(self):
        message = bytearray()
        while (byte := self.process.stdout.read(1)) != b"\0":
            assert byte, "Chromium stopped."
            message += byte
        return json.loads(message)

    def evaluate(self, script):
        reply = self.call("Runtime.evaluate", expression=script, returnByValue=True, awaitPromise=True)
        assert "exceptionDetails" not in reply, reply
        return reply["result"].get("value")

    def open_car(self, car):
        self.call("Page.navigate", url=f"{self.site}/cars/{car}")
        self.expect_texts("tbody tr:first-child .index", ["1"])

    def visit(self, address):
        self.evaluate("document.body.replaceChildren()")
        self.call("Page.navigate", url=self.site + address)
        self.wait_until("!!document.querySelector('h1')")

    def resize(self, width, height):
        size = {"width": width, "height": height, "deviceScaleFactor": 1, "mobile": False}
        self.call("Emulation.setDeviceMetricsOverride", **size)

    def click(self, label):
        self.evaluate(
            "[...document.querySelectorAll('button, label')]"
            f".find(it => (it.ariaLabel ?? it.textContent) == {json.dumps(label)}).click()"
        )

    def wait_until(self, condition):
        deadline = time.monotonic() + 30
        while not self.evaluate(condition):
            assert time.monotonic() < deadline, f"It never came true that {condition}"
            time.sleep(0.02)

    def wait_for_drawing(self):
        self.evaluate("new Promise(done => requestAnimationFrame(() => requestAnimationFrame(done)))")

    def expect_texts(self, selector, wanted):
        script = f"[...document.querySelectorAll({json.dumps(selector)})].map(it => it.textContent)"
        deadline = time.monotonic() + 30
        while (found := self.evaluate(script)) != wanted:
            assert time.monotonic() < deadline, f"{selector} has {found}, and not {wanted}"
            time.sleep(0.1)
