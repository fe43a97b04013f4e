"""Serves the built site, and drives a tab of Chromium through its debugging pipe.

The scripts beside this one use it for what a page test can't do.
"""
import contextlib
import functools
import http.server
import json
import os
import shutil
import signal
import subprocess
import tempfile
import threading
import time

# Code that runs in the page can use this.
ALL = "const all = selector => [...document.querySelectorAll(selector)]\n"


class Handler(http.server.SimpleHTTPRequestHandler):
    def log_message(self, *_):
        pass


class Tab:
    def __init__(self, browser, address, probe, screen):
        self.browser, self.address = browser, address
        self.session, self.sent, self.unread = {}, 0, b""
        target = self.send("Target.createTarget", url="about:blank")
        self.session = self.send("Target.attachToTarget", flatten=True, **target)
        self.send("Page.enable")
        self.send("Page.addScriptToEvaluateOnNewDocument", source=ALL + probe)
        self.send("Emulation.setDeviceMetricsOverride", mobile=False, **screen)
        self.send("Page.navigate", url=address)
        self.wait_for(".plastic")

    def send(self, method, **params):
        self.sent += 1
        message = {"id": self.sent, "method": method, "params": params, **self.session}
        self.browser.stdin.write(json.dumps(message).encode() + b"\0")
        self.browser.stdin.flush()
        while True:
            while b"\0" not in self.unread:
                more = self.browser.stdout.read1()
                assert more, "Chromium has stopped"
                self.unread += more
            text, self.unread = self.unread.split(b"\0", 1)
            reply = json.loads(text)
            if reply.get("id") == self.sent:
                assert "error" not in reply, reply
                return reply["result"]

    def run(self, code):
        options = {"returnByValue": True, "awaitPromise": True}
        reply = self.send("Runtime.evaluate", expression=code, **options)
        assert "exceptionDetails" not in reply, reply
        return reply["result"].get("value")

    def wait_for(self, selector):
        for _ in range(3000):
            # A page that's being replaced can't answer.
            with contextlib.suppress(AssertionError):
                if self.run(f"!window.isOld && all({selector!r}).length"):
                    return
            time.sleep(0.02)
        raise TimeoutError(f"{selector} never appeared")

    def open(self, progress):
        saved = json.dumps(progress)
        self.run(f"localStorage.clear(); localStorage.progress = {saved!r}; window.isOld = true")
        self.send("Page.navigate", url=self.address)
        self.wait_for(".plastic")

    def click(self, selector):
        self.wait_for(selector)
        self.run(f"all({selector!r})[0].click()")


@contextlib.contextmanager
def open_tab(probe, width, height, pixel_ratio=1):
    """`probe` is JavaScript that runs in each page before the drill does."""
    screen = {"width": width, "height": height, "deviceScaleFactor": pixel_ratio}
    handler = functools.partial(Handler, directory=os.environ["SITE"])
    server = http.server.ThreadingHTTPServer(("127.0.0.1", 0), handler)
    threading.Thread(target=server.serve_forever, daemon=True).start()
    names = [os.environ.get("CHROME_PATH", "chromium"), "chromium-browser", "google-chrome"]
    chromium = next(filter(shutil.which, names), None)
    assert chromium, "Chromium isn't on the PATH"
    with tempfile.TemporaryDirectory(ignore_cleanup_errors=True) as profile:
        # Chromium's own sandbox can't start under root.
        flags = ["--no-sandbox"] if os.geteuid() == 0 else []
        flags += ["--headless", "--disable-background-networking", "--remote-debugging-pipe"]

        # It reads from descriptor 3, and writes to 4.
        piped = ["sh", "-c", 'exec "$@" 3<&0 4>&1 >/dev/null 2>&1', "sh"]
        browser = subprocess.Popen(
            [*piped, chromium, *flags, f"--user-data-dir={profile}"],
            stdin=subprocess.PIPE,
            stdout=subprocess.PIPE,
            start_new_session=True,
        )
        try:
            yield Tab(browser, f"http://127.0.0.1:{server.server_port}/", probe, screen)
        finally:
            os.killpg(browser.pid, signal.SIGKILL)
            browser.wait()
