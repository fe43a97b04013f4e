#!/usr/bin/env python3
"""Watches the halves of the mold move, on the built site in Chromium.

A page test skips to the end of every CSS animation. This pauses them instead, and measures the
steel every 20 ms. The first part's top half is locked in two places, and its bottom half is free.
It's opened once as it is, and once with a level slide to the right in each place.
"""
import http.server
import json
import os
import queue
import shutil
import signal
import subprocess
import tempfile
import threading

PROBE = b"""<!doctype html>
<iframe width="1200" height="760"></iframe>
<script type="module">
const report = value => fetch("/report", { method: "POST", body: JSON.stringify(value) })
const page = () => document.querySelector("iframe").contentDocument
async function find(selector) {
  while (!page()?.querySelector(selector)) await new Promise(go => setTimeout(go, 10))
  return page().querySelector(selector)
}

try {
  const hasSlides = location.search == "?slides"
  if (hasSlides) localStorage.setItem("progress", '{"seed":1,"level":"side"}')
  document.querySelector("iframe").src = "/"
  for (const letter of hasSlides ? "AB" : "") {
    (await find(`[aria-label="${letter}: Slide to the right"]`)).click()
  }

  const button = await find(".panel .primary:enabled")

  // An animation that had finished would be out of reach, so on a slow machine too they must wait.
  const hold = new button.ownerDocument.defaultView.CSSStyleSheet()
  hold.replaceSync(".mold, .mold *, .slide { animation-play-state: paused !important }")
  page().adoptedStyleSheets.push(hold)
  button.click()

  const animations = (await find(".mold")).parentNode.getAnimations({ subtree: true })
  const scale = 640 / page().querySelector("#stage").getBoundingClientRect().width
  const pieces = { top: ".forward .block", bottom: ".backward .block", pocket: ".pocket" }
  if (hasSlides) Object.assign(pieces, { good: ".withdrawn", bad: ".stuck" })
  const tracks = Object.fromEntries(Object.keys(pieces).map(name => [name, []]))
  for (let time = 0; time <= 4000; time += 20) {
    for (const animation of animations) animation.currentTime = time
    for (const [name, selector] of Object.entries(pieces)) {
      const box = page().querySelector(selector).getBoundingClientRect()
      tracks[name].push([time, box.x * scale, box.y * scale])
    }
  }
  report(tracks)
} catch (error) {
  report({ error: String(error) })
}
</script>"""

reports = queue.Queue()


class Handler(http.server.SimpleHTTPRequestHandler):
    def __init__(self, *arguments):
        super().__init__(*arguments, directory=os.environ["SITE"])

    def do_GET(self):
        if not self.path.startswith("/probe"):
            return super().do_GET()
        self.send_response(200)
        self.send_header("Content-Type", "text/html")
        self.end_headers()
        self.wfile.write(PROBE)

    def do_POST(self):
        reports.put(json.loads(self.rfile.read(int(self.headers["Content-Length"]))))
        self.send_response(204)
        self.end_headers()

    def log_message(self, *_):
        pass


def measure(query=""):
    """Gives each piece's track, as (milliseconds, distance to the right, distance up)."""
    server = http.server.ThreadingHTTPServer(("127.0.0.1", 0), Handler)
    threading.Thread(target=server.serve_forever, daemon=True).start()
    names = [os.environ.get("CHROME_PATH", "chromium"), "chromium-browser", "google-chrome"]
    chromium = next(filter(shutil.which, names), None)
    assert chromium, "Chromium isn't on the PATH"
    with tempfile.TemporaryDirectory(ignore_cleanup_errors=True) as profile:
        # Chromium's own sandbox can't start under root.
        flags = ["--no-sandbox"] if os.geteuid() == 0 else []
        flags += ["--headless", "--disable-background-networking", "--remote-debugging-port=0"]
        address = f"http://127.0.0.1:{server.server_port}/probe{query}"
        browser = subprocess.Popen(
            [chromium, *flags, f"--user-data-dir={profile}", address],
            stderr=subprocess.DEVNULL,
            start_new_session=True,
        )
        try:
            tracks = reports.get(timeout=120)
        finally:
            os.killpg(browser.pid, signal.SIGKILL)
            browser.wait()

    assert "error" not in tracks, tracks["error"]
    return {
        name: [(time, x - track[0][1], track[0][2] - y) for time, x, y in track]
        for name, track in tracks.items()
    }


def expect(track, rule, holds, start=0, end=4000):
    for time, right, up in track:
        if start <= time <= end:
            assert holds(right, up), f"{rule}, but at {time} ms it's {right:.1f} right, {up:.1f} up"


tracks = measure()
top, bottom, pocket = tracks["top"], tracks["bottom"], tracks["pocket"]

expect(top, "the top half only ever goes up", lambda right, up: abs(right) < 1.5 and up > -0.1)
expect(bottom, "the bottom one only goes down", lambda right, up: abs(right) < 0.1 and up < 0.1)
expect(pocket, "locked steel only gives a little", lambda right, up: -0.1 < up < 13)

# The verdict is shown at 1200 ms.
expect(top, "the top half is caught as the verdict is shown", lambda _, up: 3 < up < 13, 900, 1600)
expect(bottom, "the bottom half is well away by then", lambda _, up: up < -20, 1200)
expect(top, "the top half tears free in the end", lambda _, up: up > 60, 2300)
expect(pocket, "locked steel stays behind", lambda right, up: abs(right) + abs(up) < 0.1, 2300)

tracks = measure("?slides")
top, bottom, good, bad = tracks["top"], tracks["bottom"], tracks["good"], tracks["bad"]

for slide in good, bad:
    expect(slide, "a level slide only goes right", lambda right, up: right > -0.1 and abs(up) < 0.1)
for half in top, bottom:
    expect(half, "the halves wait for the slides", lambda right, up: abs(up) < 0.1, end=1300)

expect(good, "the groove's slide is out of the mold by then", lambda right, _: right > 85, 1300)
expect(bad, "the hook's slide only gives a little", lambda right, _: right < 10)
expect(bad, "the hook's slide strains against the part", lambda right, _: right > 2, 560, 1040)

# With slides, the verdict is shown at 1950 ms.
expect(top, "the top half is caught as the verdict is shown", lambda _, up: 3 < up < 13, 1650, 2350)
expect(bottom, "the bottom half is well away by then", lambda _, up: up < -20, 1950)
