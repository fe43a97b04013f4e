#!/usr/bin/env python3
"""Looks at the built site's pixels in Chromium, with forced colors on, in a light and a dark theme.

A page test can't turn forced colors on, so this drives Chromium itself.
"""
from browser import open_tab

# The least contrast at which a shape counts as seen, as in WCAG.
SEEN = 3

# Each screen fits this window without scrolling.
WIDTH, HEIGHT = 860, 900

# This runs in the page. Once it has a picture of the window, it measures the boxes of elements.
PROBE = """
let picture

async function develop(png) {
  const text = atob(png)
  const bytes = new Uint8Array(text.length).map((_, i) => text.charCodeAt(i))
  const image = await createImageBitmap(new Blob([bytes]))
  picture = new OffscreenCanvas(image.width, image.height).getContext("2d")
  picture.drawImage(image, 0, 0)
}

function pixels({ x, y, width, height }) {
  return picture.getImageData(...[x, y, width, height].map(it => it * devicePixelRatio)).data
}

// The contrast between the lightest and the darkest pixel in some boxes.
function contrast(...boxes) {
  const linear = it => it <= 10 ? it / 3294.6 : ((it / 255 + 0.055) / 1.055) ** 2.4
  let [low, high] = [1, 0]
  for (const data of boxes.map(pixels)) {
    for (let i = 0; i < data.length; i += 4) {
      const [red, green, blue] = [0, 1, 2].map(channel => linear(data[i + channel]))
      const light = 0.2126 * red + 0.7152 * green + 0.0722 * blue
      low = Math.min(low, light)
      high = Math.max(high, light)
    }
  }
  return (high + 0.05) / (low + 0.05)
}

// The contrast between an element's middle and what's just to the left of it.
function solidity(element) {
  const { x, y, width, height } = element.getBoundingClientRect()
  const dot = { width: 1, height: 1 }
  return contrast({ ...dot, x: x + width / 2 - 0.5, y: y + height / 2 }, { ...dot, x: x - 1, y })
}

// Each piece of text that's meant to be read, and is too faint.
function faintWords(selector, least) {
  const texts = all(`:is(${selector}), :is(${selector}) *`)
    .filter(it => !it.closest(":disabled, .sr-only"))
    .flatMap(it => [...it.childNodes].filter(node => node.data?.trim() && node instanceof Text))
  return texts.filter(text => {
    const range = new Range()
    range.selectNode(text)
    const box = range.getBoundingClientRect()
    return box.width > 0 && contrast(box) < least
  }).map(text => text.data)
}

// A number that changes with the picture of a box.
const fingerprint = box => pixels(box).reduce((sum, it) => (sum * 31 + it) | 0, 0)
const boxes = selector => all(selector).map(it => it.getBoundingClientRect())
"""


def set_theme(tab, theme, forced="active"):
    tab.theme = theme
    media = {"forced-colors": forced, "prefers-color-scheme": theme}
    features = [{"name": name, "value": value} for name, value in media.items()]
    tab.send("Emulation.setEmulatedMedia", features=features)


def look(tab, question, height=HEIGHT):
    """Takes a picture once nothing is moving, and asks the probe about it."""
    tab.run("new Promise(requestAnimationFrame)")
    tab.run("document.getAnimations().forEach(it => it.finish())")
    clip = {"x": 0, "y": 0, "width": WIDTH, "height": height, "scale": 1}
    png = tab.send("Page.captureScreenshot", clip=clip, optimizeForSpeed=True)["data"]
    tab.run(f"develop({png!r})")
    return tab.run(question)


def solid_stars(tab):
    levels = look(tab, "all('.stars').map(level => [...level.children].map(solidity))", height=120)
    return [sum(star >= SEEN for star in level) for level in levels]


def stars_and_marks(tab):
    tab.open({"seed": 1, "level": "side", "stars": [["straight", 3], ["side", 1]]})
    yield "the stars that look earned", solid_stars(tab), [3, 0, 0, 0, 1]

    tab.click('[aria-label="B: Slide to the right"]')
    tab.wait_for(".ticks")
    marks = look(tab, "all('.ticks span').map(solidity)")
    yield "the marks that show on a slider", sum(mark >= SEEN for mark in marks), 7


def every_count_of_stars(tab):
    """Each level has each count, both while he's on it and while he isn't."""
    levels = ["straight", "hidden", "slanted", "master", "side"]
    for level in levels:
        for shift in range(4):
            counts = [(i + shift) % 4 for i in range(5)]
            tab.open({"seed": 1, "level": level, "stars": list(zip(levels, counts))})
            yield f"the stars that look earned at {level}", solid_stars(tab), counts


def screens(tab):
    """Goes to each kind of screen, and gives its name and the part of the page that's in use."""
    for level in "master", "side":
        tab.open({"seed": 1, "level": level})
        if level == "side":
            tab.click('[aria-label="B: Slide to the right"]')
        yield level, ".app"

    due = {"kind": "hook", "met": 1, "missed": 1, "due": "shrunk"}
    tab.open({"seed": 10, "practice": "stud", "standings": [due]})
    yield "marking", ".app"
    tab.click(".panel .primary")
    tab.wait_for(".tally")
    yield "verdict", ".app"
    tab.click("header > button")
    yield "logbook", ".logbook"


def words_and_states(tab):
    """All words can be read, and whatever is chosen or current looks other than it would if not."""
    for name, area in screens(tab):
        yield f"the faint words in {name}", look(tab, f"faintWords({area!r}, {SEEN})"), []
        for state, value in ("aria-pressed", "true"), ("aria-current", "step"):
            tab.run(f"window.chosen = all('{area} [{state}={value}]')")
            pictures = "chosen.map(it => fingerprint(it.getBoundingClientRect()))"
            before = look(tab, pictures)
            tab.run(f"chosen.forEach(it => it.setAttribute({state!r}, 'false'))")
            after = look(tab, pictures)
            tab.run(f"chosen.forEach(it => it.setAttribute({state!r}, {value!r}))")
            words = tab.run("chosen.map(it => it.textContent)")
            unmarked = [word for word, a, b in zip(words, before, after) if a == b]
            yield f"what doesn't look chosen in {name}", unmarked, []


def drawing_and_key(tab):
    """Color is what the drawing says things with, so it and its key look as they always do."""
    drawing = "boxes('#stage').map(fingerprint)"
    key = "boxes('.tally li').map(box => fingerprint(new DOMRect(box.x + 1, box.y + 1, 2, 2)))"
    for name, area in screens(tab):
        if area == ".app":
            # The header grows with its buttons' borders, which would change the drawing's size.
            tab.run("all('.app > header')[0].style.display = 'none'")
            tab.run("all('.app')[0].style.gridTemplateRows = '100%'")
            forced = look(tab, f"[{drawing}, {key}]")
            set_theme(tab, tab.theme, forced="none")
            usual = look(tab, f"[{drawing}, {key}]")
            set_theme(tab, tab.theme)
            yield f"the drawing is kept in {name}", forced[0] == usual[0], True
            yield f"the key is kept in {name}", forced[1] == usual[1], True


failures = []
with open_tab(PROBE, WIDTH, HEIGHT, pixel_ratio=2) as tab:
    for theme in "light", "dark":
        for check in stars_and_marks, every_count_of_stars, words_and_states, drawing_and_key:
            set_theme(tab, theme)
            for subject, found, expected in check(tab):
                if found != expected:
                    failures.append(f"{theme}: {subject}: {found}, and not {expected}")

assert not failures, "\n".join(["", *failures])
