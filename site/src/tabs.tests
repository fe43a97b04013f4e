// Several tabs on one drill, which may or may not hear of each other's saves.
import json
import random
import test_tabs { BrowserTab, css, open_tab, wait }
import ./grafting { pick }
import ./helpers {
  choose, chosen, drawn_angle, offer, open_mold, open_side_actions, open_with, to_left, to_right,
}
import ./levels { Level }
import ./shapes { beginner_at }
import ./undercuts { letter }

with test_tabs

test "two tabs that answer the same part count it once" {
  (first, second) = (open_tab("/"), open_tab("/"))
  first.click("Open the mold")
  wait(2s)
  expect second.is_visible("Part 2") and first.is_visible("Next part")

  // A tab that slept through a save still can't count its old part.
  second.store(:local, "progress", `{"seed":5,"answered":7}`, is_heard: false)
  open_mold(second)
  second.reload()
  expect second.is_visible("Part 8")
}

test "two tabs on one part share their marks, so neither wipes out the other's" {
  (first, second) = (open_tab("/"), open_tab("/"))
  first.press_in(css("#face-4"), "space")
  second.press_in(css("#face-5"), "space")
  expect first.is_visible("2 faces marked") and second.is_visible("2 faces marked")

  // The second has gone on to the next part, and the first is still showing its verdict.
  open_mold(first)
  second.press_in(css("#face-0"), "space")
  expect first.count(css(".face.marked")) == 2 and second.is_visible("1 face marked")
  first.click("Next part")
  expect first.is_visible("1 face marked")
}

test "two tabs share their choices of slide, and a reload keeps them" {
  (first, second) = (open_side_actions(), open_tab("/"))
  choose(first, [to_left(-12)])
  second.click("B: No slide can free it")
  second.click("Tilt slide A 1° down")
  expected: List<Text> = ["← Left", "13° down", "No slide can free it"]
  expect chosen(first) == expected and chosen(second) == expected
  first.reload()
  expect chosen(first) == expected and first.is_enabled("Open the mold")
}

test "a second try in one tab leaves the next part's draft alone" {
  // Only the body catches in this direction, so the next part asks for a direction too.
  first = open_with(json.encode(beginner_at(:direction, 35)))
  second = open_tab("/")
  offer(first, -44)
  first.click("Try again")
  second.type("Opening direction", "30")
  first.click("Turn 1° right")
  second.reload()
  expect (drawn_angle(first), drawn_angle(second)) == (-43.0, 30.0)
}

test "a second try in one tab leaves the next part's marks alone" {
  first = open_with(json.encode(beginner_at(:direction, 1)))
  second = open_tab("/")
  offer(first, 1)
  first.click("Try again")
  second.press_in(css("#face-0"), "space")
  first.click("Turn 1° right")
  second.reload()
  expect drawn_angle(first) == 2.0 and second.is_visible("1 face marked")
}

test "a second try at slides in one tab leaves the next part's marks alone" {
  (first, second) = (open_side_actions(), open_tab("/"))
  choose(first, [to_right(0), to_right(0)])
  open_mold(first)
  first.click("Try again")
  second.press_in(css("#face-0"), "space")
  first.click("A: No slide can free it")
  second.reload()
  expect chosen(first) == ["No slide can free it", "Right →", "level"]
  expect second.is_visible("1 face marked")
}

test "a tab that slept through a save asks about the new part, with its mold still shut" {
  tab = open_with(`{"seed":4,"answered":6}`)
  tab.store(:local, "progress", `{"seed":5,"answered":7}`, is_heard: false)
  open_mold(tab)
  expect tab.is_visible("Part 8")
  expect tab.count(css(".half")) == 0 and tab.is_enabled("Open the mold")
}

// What he can do, and what can happen to his progress in the meantime.
type Event = go_on | ask_to_be_shown | wait_for_verdict | saved_elsewhere | erased

// The mold is shut for a question and open for a verdict, and either way he can go on.
fn expect_at_rest(tab: BrowserTab) {
  expect tab.count(css(".half")) == if tab.is_visible("Open the mold") { 0 } else { 2 }
  expect tab.count(css(".panel .primary:enabled, #swing:enabled, .chooser:enabled")) > 0
}

test "whatever happens to his progress, the page comes to rest on a question or on a verdict" {
  set_time_limit(120s)
  tab = open_tab("/")
  var rng = random.new(1)
  for seed in 0..200 {
    is_heard = rng.chance(0.5)
    match pick(Event.all[..] + [:go_on, :go_on, :wait_for_verdict], edit rng) {
      :go_on => {
        if tab.count(css("#swing:enabled")) == 1 { tab.type("Opening direction", "2") }
        for n in 0..tab.count(css(".chooser:enabled")) {
          tab.press_in("{letter(n)}: Slide to the right", "enter")
        }

        if tab.is_enabled(css(".panel .primary")) { tab.press_in(css(".panel .primary"), "enter") }
      }
      :ask_to_be_shown => if tab.is_visible("Show me") { tab.press_in("Show me", "enter") }
      :wait_for_verdict => {
        wait(2s)
        expect_at_rest(tab)
      }
      :saved_elsewhere => {
        newer = beginner_at(pick([Level.hidden, Level.direction, Level.side], edit rng), seed)
        tab.store(:local, "progress", json.encode(newer), is_heard: is_heard)
      }
      :erased => tab.store(:local, "progress", none, is_heard: is_heard)
    }
  }
}
