import json
import test_tabs { css, open_tab }
import ./helpers {
  choose, chosen, click_start_over, drawn_angle, offer, open_mold, open_side_actions, open_with,
  to_left, to_right,
}
import ./shapes { beginner_at }

with test_tabs

test "two tabs on one part share their marks, so neither wipes out the other's" {
  (first, second) = (open_tab("/"), open_tab("/"))
  first.press_in(css("#face-4"), "space")
  second.press_in(css("#face-5"), "space")
  expect first.is_visible("2 faces marked") and second.is_visible("2 faces marked")

  // The second has gone on to the next part, and the first is still showing its verdict.
  open_mold(first)
  second.press_in(css("#face-0"), "space")
  expect first.count(css(".face.marked")) == 2 and second.is_visible("1 face marked")
  first.click("Next part")
  expect first.is_visible("1 face marked")
}

test "a second try in one tab leaves the next part's draft alone" {
  // Only the body catches in this direction, so the next part asks for a direction too.
  first = open_with(json.encode(beginner_at(:master, 35)))
  second = open_tab("/")
  offer(first, -44)
  first.click("Try again")
  second.type("Opening direction", "30")
  first.click("Turn 1° right")
  second.reload()
  expect (drawn_angle(first), drawn_angle(second)) == (-43.0, 30.0)
}

test "a second try in one tab leaves the next part's marks alone" {
  first = open_with(json.encode(beginner_at(:master, 1)))
  second = open_tab("/")
  offer(first, 1)
  first.click("Try again")
  second.press_in(css("#face-0"), "space")
  first.click("Turn 1° right")
  second.reload()
  expect drawn_angle(first) == 2.0 and second.is_visible("1 face marked")
}

test "starting over forgets the marks that he once made on the first part" {
  tab = open_tab("/")
  tab.press_in(css("#face-4"), "space")
  open_mold(tab)
  click_start_over(tab)
  expect tab.is_visible("Part 1") and tab.is_visible("0 faces marked")
}

test "a draft that's damaged, or doesn't fit the part, can't turn it or mark a face it hasn't got" {
  for (draft, expected) in [
    (`{"marks":[22,22,23,999],"swing":40}`, "1 face marked"),
    (`{"seed":8,"marks":[4]}`, "0 faces marked"),
    (`{"marks":[-1]}`, "0 faces marked"),
    ("not JSON", "0 faces marked"),
  ] {
    tab = open_tab("/", browser: draft)
    tab.store(:local, "draft", draft, is_heard: false)
    tab.reload()
    expect tab.is_visible(expected) and drawn_angle(tab) == 0.0
    tab.close()
  }
}

test "he can go on marking when nothing can be saved" {
  tab = open_tab("/")
  tab.set_storage_full(true)
  for face in [4, 5] { tab.press_in(css("#face-{face}"), "space") }
  expect tab.is_visible("2 faces marked")
}

test "two tabs share their choices of slide, and a reload keeps them" {
  (first, second) = (open_side_actions(), open_tab("/"))
  choose(first, [to_left(-12)])
  second.click("B: No slide can free it")
  second.click("Tilt slide A 1° down")
  expected: List<Text> = ["← Left", "13° down", "No slide can free it"]
  expect chosen(first) == expected and chosen(second) == expected
  first.reload()
  expect chosen(first) == expected and first.is_enabled("Open the mold")
}

test "a second try at slides in one tab leaves the next part's marks alone" {
  (first, second) = (open_side_actions(), open_tab("/"))
  choose(first, [to_right(0), to_right(0)])
  open_mold(first)
  first.click("Try again")
  second.press_in(css("#face-0"), "space")
  first.click("A: No slide can free it")
  second.reload()
  expect chosen(first) == ["No slide can free it", "Right →", "level"]
  expect second.is_visible("1 face marked")
}

test "a draft can't turn a part for slides, or choose for an undercut that it hasn't got" {
  for (draft, expected) in [
    (`{"seed":1,"swing":40,"choices":[[1,"no_slide"],[2,"no_slide"]]}`, 1),
    (`{"seed":1,"choices":[[0,{"slide":{"side":"left","rise":45}}]]}`, 2),
    (`{"seed":1,"choices":[[0,{"slide":{"side":"left","rise":46}}]]}`, 0),
    (`{"seed":2,"choices":[[0,"no_slide"]]}`, 0),
  ] {
    tab = open_with(`{"seed":1,"level":"side"}`, browser: draft)
    tab.store(:local, "draft", draft, is_heard: false)
    tab.reload()
    expect chosen(tab).size == expected and drawn_angle(tab) == 0.0
    expect tab.is_disabled("Open the mold")
    tab.close()
  }
}

test "a saved direction is taken up, and its star is saved under the names that saves have" {
  tab = open_with(`{"seed":1,"level":"master"}`)
  draft = `{"seed":1,"marks":[],"swing":35,"choices":[]}`
  tab.store(:local, "draft", draft, is_heard: false)
  tab.reload()
  expect drawn_angle(tab) == 35.0 and tab.is_visible("35° right")
  for label in ["Turn 1° left", "Turn 1° right"] { tab.click(label) }
  expect tab.stored(:local, "draft") == draft

  open_mold(tab)
  expect tab.is_visible("Better direction, 1 of 3 stars")
  saved = tab.stored(:local, "progress") else panic("no progress is saved")
  for field in [
    `"level":"master"`,
    `"stars":[["master",1]]`,
    `"has_just_aimed":true`,
    `"has_answered_slides":false`,
  ] {
    expect saved.contains(field)
  }
}
