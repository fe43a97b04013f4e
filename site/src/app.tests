import test_tabs { css, open_tab }
import ./helpers { drawn_angle, faces_with, is_at, on_first_part, open_mold, polygon, tap }
import ./vector { Vector }

with test_tabs

test "the first part is drawn upright, with an arrow for each half" {
  tab = open_tab("/")
  corners = polygon(tab, ".plastic")
  expect corners.size == 22
  expect (corners[0] - on_first_part(0.0, 0.0)).length() < 0.01
  expect (corners[4] - on_first_part(110.0, -40.0)).length() < 0.01
  expect drawn_angle(tab) == 0.0
  expect tab.count(css(".arrow")) == 2
}

test "a tap near a face marks it, and a second tap takes the mark off" {
  tab = open_tab("/")
  tap(tab, on_first_part(97.0, -34.0))
  marked = faces_with(tab, "marked")
  expect marked.size == 1 and is_at(marked[0], 95.0, -40.0)
  expect tab.is_visible("1 face marked")

  tap(tab, on_first_part(97.0, -44.0))
  expect tab.is_visible("0 faces marked") and tab.is_disabled("Clear")
}

test "the floor that's partly under the hook is two faces before anything is marked" {
  tab = open_tab("/")
  tap(tab, on_first_part(105.0, 3.0))
  tap(tab, on_first_part(115.0, 3.0))
  marked = faces_with(tab, "marked")
  expect marked.size == 2 and is_at(marked[0], 95.0, 0.0) and is_at(marked[1], 160.0, 0.0)

  tab.click("Clear")
  expect faces_with(tab, "marked").is_empty()
}

test "a tap far from every face marks nothing" {
  tab = open_tab("/")
  tap(tab, on_first_part(60.0, 65.0))
  expect tab.is_visible("0 faces marked")
}

test "a finger marks a face on a phone's screen" {
  tab = open_tab("/")
  tab.resize(390, 800)
  at = on_first_part(276.0, 65.0)
  tab.finger_down(css("#stage"), at.x, at.y)
  tab.finger_up()
  marked = faces_with(tab, "marked")
  expect marked.size == 1 and is_at(marked[0], 280.0, 65.0)
}

test "a mouse marks a face from 20 away but not 30, and a finger from 30 but not 45" {
  (is_finger, distance, is_marked) =
    each((false, 20.0, true), (false, 30.0, false), (true, 30.0, true), (true, 45.0, false))
  tab = open_tab("/")
  at = on_first_part(0.0, 65.0) - Vector { x: distance }
  if is_finger {
    tab.finger_down(css("#stage"), at.x, at.y)
    tab.finger_up()
  } else {
    tap(tab, at)
  }

  marked = faces_with(tab, "marked")
  expect marked.map(it => is_at(it, 0.0, 65.0)) == if is_marked { [true] } else { [] }
}

test "the arrows go round the outline, and Space marks a face" {
  tab = open_tab("/")
  tab.press_in("Face 1, facing up", "left")
  expect tab.is_focused("Face 23, facing left")
  for _ in 0..5 { tab.press("right") }
  tab.press("space")
  expect tab.is_checked("Face 5, facing down") and tab.is_visible("1 face marked")
}

test "on a phone, the drawing, the main button and the logbook all fit the screen" {
  tab = open_tab("/")
  for (width, height) in [(360, 640), (740, 360)] {
    tab.resize(width, height)
    open_mold(tab)
    for target in [css("#stage"), "Next part"] {
      box = tab.bounding_box(target)
      expect box.y >= 0.0 and box.y + box.height <= F64(height)
    }

    expect not tab.overflows_horizontally(css("html, .app > header, .panel"))
    tab.click("Logbook")
    table = tab.bounding_box(css(".logbook table"))
    expect table.x + table.width <= F64(width) - 16.0
    tab.click("Close")
    tab.click("Next part")
  }
}

test "all five levels can be reached, from a narrow phone to a wide screen" {
  tab = open_tab("/")
  for (width, height) in [
    (320, 568), (390, 800), (490, 800), (568, 320), (740, 360), (840, 700), (940, 700), (1260, 700),
  ] {
    tab.resize(width, height)
    boxes = tab.bounding_boxes(css(".levels button"))
    expect boxes.size == 5 and not tab.overflows_horizontally(css("html, .app > header"))
    expect boxes.all(it => it.x >= 0.0 and it.x + it.width <= F64(width) and it.width >= 44.0)
  }
}

test "random use never breaks the page" {
  set_time_limit(120s)
  open_tab("/").run_random_steps(60)
}
