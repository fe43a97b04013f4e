import json
import random
import test_tabs { BrowserTab, css, open_tab }
import ./dealer { next_puzzle }
import ./frame { Frame }
import ./helpers { choose, number, offer, open_mold, open_with }
import ./levels { Level }
import ./pull { Pull }
import ./puzzle { Puzzle }
import ./shapes { beginner_at }
import ./survey { survey }
import ./vector { Vector }

with test_tabs

test "the keyboard can ask why a face catches in the direction that he offered" {
  tab = open_tab("/")
  tab.click("Better direction, 0 of 3 stars")
  offer(tab, 1)
  expect tab.is_focused("Try again") and tab.is_visible("Point at any face to see why.")
  tab.press("shift+tab")
  expect tab.count(css(".path")) == 2
}

test "the keyboard has a straightedge too" {
  tab = open_tab("/")
  expect tab.count(css(".straightedge")) == 0
  tab.press_in("Logbook", "tab")
  expect tab.is_focused("Face 1, facing up") and tab.count(css(".straightedge")) == 1
}

// All that the stage's guides are showing: what's said, what's blocked, and where each line starts.
fn guides(tab: BrowserTab) -> (List<Text>, Int, List<Vector>) {
  places = [".straightedge", ".path.forward"].filter(it => tab.count(css(it)) > 0).map(selector => {
    transform = tab.attribute(css(selector), "transform") else panic("{selector} has no transform")
    (x, y) = (transform.strip_prefix("translate(")?.cut(')').0 else "").cut(' ')
    Vector { x: number(x), y: number(y) }
  })

  (tab.texts(css(".caption")), tab.count(css(".path.blocked")), places)
}

// Points at the middle of each face, and then goes round them all with the keys.
fn expect_keys_match_mouse(tab: BrowserTab, puzzle: Puzzle, swing: Int) {
  var by_mouse = List<(List<Text>, Int, List<Vector>)>()
  for surface in survey(puzzle.part, Pull.at(puzzle.tilt + swing)) {
    middle = Frame.around(puzzle).place(surface.line.at(0.5))
    tab.point_at(css("#stage"), middle.x, middle.y)
    by_mouse.push(guides(tab))
  }

  tab.hover("Logbook")
  tab.press_in("Logbook", "tab")
  tab.press("home")
  for (caption, blocked, places) in by_mouse {
    by_keys = guides(tab)
    expect by_keys.0 == caption and by_keys.1 == blocked
    expect places.size == 1 and by_keys.2.size == 1 and (by_keys.2[0] - places[0]).length() < 1.0
    tab.press("right")
  }

  tab.focus("Logbook")
}

test "whatever a mouse can find out about a face, the keyboard can, at every level" {
  set_time_limit(480s)
  for level in Level.all {
    progress = beginner_at(level, 1)
    (tab, puzzle) = (open_with(json.encode(progress), browser: level.name), next_puzzle(progress))

    // While he aims there are no faces yet, and the hatching gives everyone lines to sight along.
    swing = if puzzle.task == :aim { 10 } else { 0 }
    if puzzle.task == :aim {
      tab.type("Opening direction", "{swing}")
    } else if puzzle.task == :slide {
      choose(tab, [:no_slide, :no_slide])
    } else {
      expect_keys_match_mouse(tab, puzzle, swing)
    }

    open_mold(tab)
    expect_keys_match_mouse(tab, puzzle, swing)
    tab.close()
  }
}

test "the face that has the focus stays lit when the mouse is nudged" {
  tab = open_tab("/")
  tab.focus("Face 5, facing down")
  tab.point_at(css("#stage"), -300.0, -300.0)
  expect tab.is_focused("Face 5, facing down") and tab.count(css("#face-4.current")) == 1
}

test "however mouse and keys are mixed, the keys' face is lit, and at most one other for the mouse" {
  tab = open_tab("/")
  var rng = random.new(1)
  tab.focus(css("#face-0"))
  for step in 0..60 {
    if step == 30 { open_mold(tab) }
    match rng.below(5) {
      0 => tab.focus(css("#face-{rng.below(23)}"))
      1 => tab.press(if rng.chance(0.7) { "right" } else { "shift+tab" })
      2 => tab.point_at(css("#stage"), F64(rng.between(-200, 200)), F64(rng.between(-60, 160)))
      3 => tab.point_at(css("#stage"), -300.0, -300.0)
      else => tab.hover("Logbook")
    }

    expect tab.count(css(".face:focus:not(.current)")) == 0
    expect tab.count(css(".face.current:not(:focus)")) <= tab.count(css("#stage:hover"))
  }
}
