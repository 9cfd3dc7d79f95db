"""Drives the built site in a real Chromium, for what a page test can't do: tabs that really load
at the same moment, and forced colors."""
import contextlib
import functools
import http.server
import json
import os
import shutil
import subprocess
import tempfile
import threading
import time


class Site(http.server.SimpleHTTPRequestHandler):
    def do_GET(self):
        if not os.path.isfile(self.translate_path(self.path)):
            self.path = "/index.html"
        super().do_GET()

    def log_message(self, *_):
        pass


class Chromium:
    def __init__(self, origin, process):
        self.origin, self.process = origin, process
        self.last_id, self.unread = 0, b""

    def send(self, method, session=None, **params):
        self.last_id += 1
        message = {"id": self.last_id, "method": method, "params": params}
        if session:
            message["sessionId"] = session
        self.process.stdin.write(json.dumps(message).encode() + b"\0")
        self.process.stdin.flush()

    def call(self, method, session=None, **params):
        self.send(method, session, **params)
        while True:
            while b"\0" not in self.unread:
                more = self.process.stdout.read1()
                assert more, "Chromium has gone"
                self.unread += more
            text, self.unread = self.unread.split(b"\0", 1)
            reply = json.loads(text)
            if reply.get("id") == self.last_id:
                assert "error" not in reply, reply
                return reply["result"]

    def new_profile(self):
        """Tabs share their storage if they have the same profile."""
        return self.call("Target.createBrowserContext")["browserContextId"]


class Tab:
    def __init__(self, browser, profile):
        self.browser = browser
        target = browser.call("Target.createTarget", url="about:blank", browserContextId=profile)
        self.id = target["targetId"]
        self.session = browser.call("Target.attachToTarget", targetId=self.id, flatten=True)["sessionId"]

    def call(self, method, **params):
        return self.browser.call(method, self.session, **params)

    def run(self, script):
        reply = self.call("Runtime.evaluate", expression=script, returnByValue=True, awaitPromise=True)
        assert "exceptionDetails" not in reply, reply
        return reply["result"].get("value")

    def start_loading(self, path):
        self.browser.send("Page.navigate", self.session, url=self.browser.origin + path)

    def visit(self, path):
        self.call("Page.navigate", url=self.browser.origin + path)
        self.wait_for(".spellbook")

    def wait_for(self, selector):
        deadline = time.monotonic() + 60
        while not self.run(f"document.querySelector({json.dumps(selector)}) !== null"):
            assert time.monotonic() < deadline, f"{selector} never appeared"
            time.sleep(0.05)

    def click(self, selector):
        self.wait_for(selector)
        self.run(f"document.querySelector({json.dumps(selector)}).click()")

    def close(self):
        self.browser.call("Target.closeTarget", targetId=self.id)


@contextlib.contextmanager
def chromium():
    program = os.environ.get("CHROME_PATH") or shutil.which("chromium")
    assert program, "Chromium has to be on PATH, or named by CHROME_PATH"
    site = functools.partial(Site, directory=os.environ["SITE"])
    server = http.server.ThreadingHTTPServer(("127.0.0.1", 0), site)
    threading.Thread(target=server.serve_forever, daemon=True).start()
    with tempfile.TemporaryDirectory(ignore_cleanup_errors=True) as folder:
        # Chromium reads its orders from descriptor 3, answers on 4, and ends when they're closed.
        process = subprocess.Popen(
            ["sh", "-c", 'exec "$@" 3<&0 4>&1 >/dev/null 2>&1', "sh", program, "--headless",
             "--no-sandbox", "--remote-debugging-pipe", f"--user-data-dir={folder}"],
            stdin=subprocess.PIPE,
            stdout=subprocess.PIPE,
        )
        try:
            yield Chromium(f"http://127.0.0.1:{server.server_port}", process)
        finally:
            process.stdin.close()
            process.wait(60)
