#!/usr/bin/env python3
"""Watches the halves of the mold move, on the built site in Chromium.

A page test skips to the end of every CSS animation. This pauses them instead, and measures the
steel every 20 ms. The first part's top half is locked in two places, and its bottom half is free.
It's opened once as it is, and once with a level slide to the right in each place.
Then it's opened again, on the answer that he's shown.
"""
from browser import open_tab

PROBE = """
// An animation that had finished would be out of reach, so on a slow machine too they must wait.
const hold = new CSSStyleSheet()
hold.replaceSync(".mold, .mold *, .slide { animation-play-state: paused !important }")
document.adoptedStyleSheets.push(hold)

// Where each of some pieces of steel is at each moment, in the stage's units.
function follow(selectors) {
  const stage = all("#stage")[0]
  const animations = stage.getAnimations({ subtree: true })
  const scale = 640 / stage.getBoundingClientRect().width
  return selectors.map(selector => {
    const track = []
    for (let time = 0; time <= 4000; time += 20) {
      for (const animation of animations) animation.currentTime = time
      const box = all(selector)[0].getBoundingClientRect()
      track.push([time, box.x * scale, box.y * scale])
    }
    return track
  })
}
"""

TOP, BOTTOM = ".forward .block", ".backward .block"


def open_mold(tab, *pieces):
    """Gives each piece's track, as (milliseconds, distance to the right, distance up)."""
    tab.click(".panel .primary:enabled")
    tab.wait_for(".mold")
    return [
        [(time, x - track[0][1], track[0][2] - y) for time, x, y in track]
        for track in tab.run(f"follow({list(pieces)!r})")
    ]


def expect(track, rule, holds, start=0, end=4000):
    for time, right, up in track:
        if start <= time <= end:
            assert holds(right, up), f"{rule}, but at {time} ms it's {right:.1f} right, {up:.1f} up"


with open_tab(PROBE, 1200, 760) as tab:
    without_slides = open_mold(tab, TOP, BOTTOM, ".pocket")

    tab.open({"seed": 1, "level": "side"})
    for letter in "AB":
        tab.click(f'[aria-label="{letter}: Slide to the right"]')
    with_slides = open_mold(tab, TOP, BOTTOM, ".withdrawn", ".stuck")

    # An animation only starts again on an element that's new.
    tab.wait_for(".outcomes")
    tab.run("void (window.steel = all('.block, .slide'))")
    tab.click(".panel footer button:not(.primary)")
    tab.wait_for(".outcomes .shown")
    assert not tab.run("steel.some(it => it.isConnected)"), "a shown answer left the steel still"

top, bottom, pocket = without_slides

expect(top, "the top half only ever goes up", lambda right, up: abs(right) < 1.5 and up > -0.1)
expect(bottom, "the bottom one only goes down", lambda right, up: abs(right) < 0.1 and up < 0.1)
expect(pocket, "locked steel only gives a little", lambda right, up: -0.1 < up < 13)

# The verdict is shown at 1200 ms.
expect(top, "the top half is caught as the verdict is shown", lambda _, up: 3 < up < 13, 900, 1600)
expect(bottom, "the bottom half is well away by then", lambda _, up: up < -20, 1200)
expect(top, "the top half tears free in the end", lambda _, up: up > 60, 2300)
expect(pocket, "locked steel stays behind", lambda right, up: abs(right) + abs(up) < 0.1, 2300)

top, bottom, good, bad = with_slides

for slide in good, bad:
    expect(slide, "a level slide only goes right", lambda right, up: right > -0.1 and abs(up) < 0.1)
for half in top, bottom:
    expect(half, "the halves wait for the slides", lambda right, up: abs(up) < 0.1, end=1300)

expect(good, "the groove's slide is out of the mold by then", lambda right, _: right > 85, 1300)
expect(bad, "the hook's slide only gives a little", lambda right, _: right < 10)
expect(bad, "the hook's slide strains against the part", lambda right, _: right > 2, 560, 1040)

# With slides, the verdict is shown at 1950 ms.
expect(top, "the top half is caught as the verdict is shown", lambda _, up: 3 < up < 13, 1650, 2350)
expect(bottom, "the bottom half is well away by then", lambda _, up: up < -20, 1950)
