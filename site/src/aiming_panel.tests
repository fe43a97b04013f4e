import json
import test_tabs { BrowserTab, css, open_tab }
import ./helpers {
  be_shown, coming_back, drawn_angle, drawn_line, logbook_rows, offer, open_mold, open_with,
  polygon, tap, working_directions,
}
import ./model { holds_steel }
import ./shapes { beginner_at }
import ./vector { Vector }

with test_tabs

fn start() -> (BrowserTab, List<Int>) {
  tab = open_tab("/")
  tab.click("Better direction, 0 of 3 stars")
  (tab, working_directions(tab))
}

// After a wrong direction there's a part to mark, which this leaves unmarked.
fn go_to_next_aim(tab: BrowserTab) {
  tab.click("Next part")
  expect tab.is_visible("Tap every trapped face")
  open_mold(tab)
  tab.click("Next part")
}

test "a round starts by showing where the given direction catches, which can't be offered" {
  (tab, _) = start()
  expect tab.count(css(".catches line")) >= 2 and tab.is_disabled("Open the mold")
  tab.click("Turn 1° left")
  expect tab.is_visible("1° left") and drawn_angle(tab) == -1.0
  expect tab.count(css(".catches line")) == 0 and tab.is_enabled("Open the mold")
  expect tab.count(css(".face, .joint")) == 0
  for _ in 0..3 { tab.click("Turn 1° right") }
  expect tab.is_visible("2° right") and drawn_angle(tab) == 2.0
}

test "a direction that works is accepted, and the page names all that do" {
  (tab, answers) = start()
  (first, last) = (answers[0], answers[answers.size - 1])
  offer(tab, last - 1)
  expect tab.texts(css(".panel h2")) == ["It leaves the mold"]
  expect tab.has_text(css(".brief p"), "from {in_words(first)} to {in_words(last)} works")
  expect tab.count(css(".caught")) == 0 and tab.count(css(".earned")) == 1

  rim = polygon(tab, `.spread[transform="rotate(0)"] polyline`)
  expect rim.map(point => point.degrees().round()) == answers.map(swing => F64(swing))
}

test "the first and the last direction that work each earn a star, and a degree more doesn't" {
  set_time_limit(120s)
  for seed in 0..3 {
    saved = json.encode(beginner_at(:direction, seed))
    answers = working_directions(open_with(saved, browser: "{seed}"))
    [first, .., last] = answers else panic("several directions work")
    for swing in [first - 1, first, last, last + 1] {
      tab = open_with(saved, browser: "{seed} {swing}")
      offer(tab, swing)
      expected = if answers.has(swing) {
        ("It leaves the mold", 1)
      } else {
        ("It still catches", 0)
      }

      expect (tab.texts(css(".panel h2"))[0], tab.count(css(".earned"))) == expected
      tab.close()
    }
  }
}

test "the slider reaches a quarter turn each way, and the buttons stop there" {
  (tab, _) = start()
  for (swing, further) in [(-90, "Turn 1° left"), (90, "Turn 1° right")] {
    tab.type("Opening direction", "{swing}")
    expect drawn_angle(tab) == F64(swing)
    tab.click(further)
    expect drawn_angle(tab) == F64(swing)
  }
}

test "a near miss catches, and a second try is accepted but earns no star" {
  (tab, answers) = start()
  offer(tab, answers[0] - 2)
  expect tab.texts(css(".panel h2")) == ["It still catches"] and tab.count(css(".spread")) == 0
  expect tab.has_text(css(".brief p"), "against {tab.count(css(".catches line"))} faces")
  expect tab.count(css(".caught")) > 0
  for n in 1..=tab.count(css(".catches line")) {
    line = drawn_line(tab, ".catches line:nth-of-type({n})")
    expect holds_steel(polygon(tab, ".plastic"), line, 0.47, drawn_angle(tab))
  }

  tab.click("Try again")
  expect tab.is_focused("Opening direction")
  offer(tab, answers[1])
  expect tab.texts(css(".panel h2")) == ["It leaves the mold"] and tab.count(css(".earned")) == 0
  go_to_next_aim(tab)
  expect tab.is_visible("Part 3") and tab.is_visible("upright")
}

test "he can be shown an answer, which earns no star" {
  (tab, answers) = start()
  offer(tab, -answers[0])
  be_shown(tab)
  expect tab.texts(css(".panel h2")) == ["This way, it leaves the mold"]
  expect answers.any(swing => F64(swing) == drawn_angle(tab)) and tab.count(css(".earned")) == 0

  // The next direction is his own work again.
  go_to_next_aim(tab)
  offer(tab, working_directions(tab)[1])
  expect tab.texts(css(".panel h2")) == ["It leaves the mold"] and tab.count(css(".earned")) == 1
}

test "dragging either arrow turns the mold, until it's let go or the mold opens" {
  (tab, _) = start()
  tab.point_at(css("#stage"), 0.0, 280.0)
  tab.pointer_down()
  tab.point_at(css("#stage"), -200.0, 200.0)
  tab.pointer_up()
  tab.point_at(css("#stage"), 100.0, 0.0)
  expect drawn_angle(tab) == 45.0 and tab.value("Opening direction") == "45"

  tab.click("Open the mold")
  tab.point_at(css("#stage"), 100.0, 0.0)
  tab.pointer_down()
  tab.pointer_up()
  expect drawn_angle(tab) == 45.0
}

test "an arrow that's still held can't turn the mold once it's opening" {
  (tab, _) = start()
  tab.point_at(css("#stage"), 200.0, -200.0)
  tab.pointer_down()
  tab.press_in("Open the mold", "enter")
  tab.point_at(css("#stage"), -200.0, -200.0)
  expect drawn_angle(tab) == 45.0 and tab.count(css(".half")) == 2
}

test "a touch that's interrupted leaves the dial where it was, and the next one turns it" {
  (tab, _) = start()
  tab.finger_down(css("#stage"), 0.0, -200.0)
  tab.finger_move(css("#stage"), -200.0, -200.0)
  tab.cancel_touch()
  expect drawn_angle(tab) == -45.0
  tab.finger_down(css("#stage"), 200.0, -200.0)
  tab.finger_up()
  expect drawn_angle(tab) == 45.0
}

// This deals a part with two sets of barbs, a leaning fin, a notch and a rib. It leaves the mold
// from 30° right to 39° right.
const part_to_aim = `{"seed":1,"level":"master"}`

fn listed(tab: BrowserTab) -> List<Text> { tab.texts(css(".outcomes strong")) }

test "what catches in his first direction comes back, and what catches later is only listed" {
  tab = open_with(part_to_aim)
  due: List<Text> = ["Rib", "turned", "Leaning fin", "turned"]
  rows: List<Text> = ["Rib 1 1 turned", "Leaning fin 1 1 turned"]
  offer(tab, 43)
  expect listed(tab) == ["Leaning fin", "Rib"] and tab.count(css(".outcomes .thumbnail")) == 2
  expect coming_back(tab) == due and logbook_rows(tab) == rows

  saved = tab.stored(:local, "progress")
  tab.click("Try again")
  expect listed(tab).is_empty()
  offer(tab, 29)
  expect listed(tab) == ["Barbs", "Barbs"]
  expect coming_back(tab) == due and logbook_rows(tab) == rows

  be_shown(tab)
  expect listed(tab).is_empty() and tab.stored(:local, "progress") == saved
  tab.click("Next part")
  expect tab.is_visible("Tap every trapped face")
  open_mold(tab)
  expect listed(tab).has("Rib, turned")
}

test "two sets of barbs that catch count twice, and a reload can't take that back" {
  tab = open_with(part_to_aim)
  offer(tab, 29)
  tab.reload()
  expect logbook_rows(tab) == ["Barbs 2 2 turned"] and coming_back(tab) == ["Barbs", "turned"]
  expect tab.is_visible("Tap every trapped face")
  open_mold(tab)
  expect listed(tab).has("Barbs, turned")
}

test "a direction that works changes no feature's record" {
  tab = open_with(part_to_aim)
  offer(tab, 39)
  expect tab.count(css(".earned")) == 1 and listed(tab).is_empty()
  expect coming_back(tab).is_empty() and logbook_rows(tab).is_empty()
  tab.click("Next part")
  expect tab.is_visible("Find a better direction")
}

test "a fin that catches keeps the twist that was due" {
  tab = open_with("""
    \{"seed":1,"level":"master","answered":1,
    "standings":[\{"kind":"fin","met":2,"missed":1,"due":"shrunk","since":1,"heading":0}]}
    """)
  offer(tab, 40)
  expect listed(tab) == ["Leaning fin"] and coming_back(tab) == ["Leaning fin", "shrunk"]
  expect logbook_rows(tab) == ["Leaning fin 3 2 shrunk"]
}

test "a fin that catches goes to the back of the queue" {
  tab = open_with("""
    \{"seed":1,"level":"master","answered":2,"standings":[
    \{"kind":"fin","due":"shrunk","since":1},\{"kind":"stud","due":"turned","since":2}]}
    """)
  expect coming_back(tab) == ["Leaning fin", "shrunk", "Stud", "turned"]
  offer(tab, 40)
  expect coming_back(tab) == ["Stud", "turned", "Leaning fin", "shrunk"]
}

test "a direction in which only the body catches is wrong, but brings nothing back" {
  tab = open_with(`{"seed":35,"level":"master"}`)
  offer(tab, -44)
  expect tab.texts(css(".panel h2, .panel h3")) == ["It still catches"]
  expect tab.count(css(".earned")) == 0 and logbook_rows(tab).is_empty()
}

test "he's shown the middle of the directions that work" {
  tab = open_with(part_to_aim)
  offer(tab, -1)
  be_shown(tab)
  expect drawn_angle(tab) == 35.0 and tab.count(css(".caught")) == 0
  expect tab.has_text(css(".brief p"), "At 35° right, nothing holds the steel.")
  expect tab.has_text(css(".brief p"), "Every direction from 30° right to 39° right works")
}

test "a press turns the dial, unless it's near the middle or with the right button" {
  tab = open_with(part_to_aim)
  tap(tab, Vector { x: 15.0, y: -15.0 })
  expect drawn_angle(tab) == 0.0
  for distance in [20.0, 200.0] {
    tab.point_at(css("#stage"), distance, -distance)
    tab.right_click(css("#stage"))
    expect drawn_angle(tab) == 0.0
  }

  tap(tab, Vector { x: 20.0, y: -20.0 })
  expect drawn_angle(tab) == 45.0
}
