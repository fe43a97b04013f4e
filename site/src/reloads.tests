// What a reload keeps: the part, and the answer that he has yet to give.
import random
import test_tabs { css, open_tab }
import ./helpers {
  chosen, click_start_over, coming_back, drawn_angle, offer, open_mold, open_with, polygon,
}

with test_tabs

test "a reload shows the same part, and can't take back an answer" {
  tab = open_tab("/")
  tab.click("Open the mold")
  expect coming_back(tab).is_empty()
  tab.reload()
  expect tab.is_visible("Part 2")
    and coming_back(tab) == ["Snap hook", "turned", "Groove", "turned"]

  drawn = polygon(tab, ".plastic")
  tab.reload()
  expect polygon(tab, ".plastic") == drawn
}

test "a reload keeps the faces that he has marked" {
  tab = open_tab("/")
  for face in [4, 5, 6] { tab.press_in(css("#face-{face}"), "space") }
  tab.reload()
  expect tab.is_visible("3 faces marked") and tab.is_checked("Face 5, facing down")
}

test "a reload during a second try goes on to the next part" {
  tab = open_with(`{"seed":1,"level":"master"}`)
  offer(tab, -1)
  tab.click("Try again")
  tab.type("Opening direction", "35")
  expect tab.is_visible("Part 1")
  tab.reload()
  expect tab.is_visible("Part 2") and tab.is_visible("Tap every trapped face")
}

test "whatever he has done to a part, a reload changes nothing, and each new part starts bare" {
  set_time_limit(480s)
  tab = open_tab("/")
  var rng = random.new(1)
  for _ in 0..70 {
    (faces, drawn) = (tab.count(css(".face")), polygon(tab, ".plastic"))
    match rng.below(8) {
      0 => tab.click(css(".levels button:nth-of-type({rng.between(3, 4)})"))
      1 => if tab.is_enabled("Open the mold") {
        open_mold(tab)
        if tab.is_visible("Next part") { tab.click("Next part") } else { tab.reload() }
      }
      2 if faces > 0 => if tab.is_enabled("Clear") { tab.click("Clear") }
      2 => tab.click("Turn 1° left")
      _ if faces > 0 => tab.press_in(css("#face-{rng.below(faces)}"), "space")
      else => tab.type("Opening direction", "{rng.between(-90, 90)}")
    }

    if polygon(tab, ".plastic") != drawn {
      expect tab.is_visible("0 faces marked") or tab.is_visible("upright")
    }

    before = (tab.screen(), drawn_angle(tab))
    tab.reload()
    expect (tab.screen(), drawn_angle(tab)) == before
  }
}

test "starting over forgets the marks that he once made on the first part" {
  tab = open_tab("/")
  tab.press_in(css("#face-4"), "space")
  open_mold(tab)
  click_start_over(tab)
  expect tab.is_visible("Part 1") and tab.is_visible("0 faces marked")
}

test "a draft that's damaged, or doesn't fit the part, can't turn it or mark a face it hasn't got" {
  for (draft, expected) in [
    (`{"marks":[22,22,23,999],"swing":40}`, "1 face marked"),
    (`{"seed":8,"marks":[4]}`, "0 faces marked"),
    (`{"marks":[-1]}`, "0 faces marked"),
    ("not JSON", "0 faces marked"),
  ] {
    tab = open_tab("/", browser: draft)
    tab.store(:local, "draft", draft, is_heard: false)
    tab.reload()
    expect tab.is_visible(expected) and drawn_angle(tab) == 0.0
    tab.close()
  }
}

test "a draft can't turn a part for slides, or choose for an undercut that it hasn't got" {
  for (draft, expected) in [
    (`{"seed":1,"swing":40,"choices":[[1,"no_slide"],[2,"no_slide"]]}`, 1),
    (`{"seed":1,"choices":[[0,{"slide":{"side":"left","rise":45}}]]}`, 2),
    (`{"seed":1,"choices":[[0,{"slide":{"side":"left","rise":46}}]]}`, 0),
    (`{"seed":2,"choices":[[0,"no_slide"]]}`, 0),
  ] {
    tab = open_with(`{"seed":1,"level":"side"}`, browser: draft)
    tab.store(:local, "draft", draft, is_heard: false)
    tab.reload()
    expect chosen(tab).size == expected and drawn_angle(tab) == 0.0
    expect tab.is_disabled("Open the mold")
    tab.close()
  }
}

test "a saved direction is taken up, and its star is saved under the names that saves have" {
  tab = open_with(`{"seed":1,"level":"master"}`)
  draft = `{"seed":1,"marks":[],"swing":35,"choices":[]}`
  tab.store(:local, "draft", draft, is_heard: false)
  tab.reload()
  expect drawn_angle(tab) == 35.0 and tab.is_visible("35° right")
  for label in ["Turn 1° left", "Turn 1° right"] { tab.click(label) }
  expect tab.stored(:local, "draft") == draft

  open_mold(tab)
  expect tab.is_visible("Better direction, 1 of 3 stars")
  saved = tab.stored(:local, "progress") else panic("no progress is saved")
  for field in [
    `"level":"master"`,
    `"stars":[["master",1]]`,
    `"has_just_aimed":true`,
    `"has_answered_slides":false`,
  ] {
    expect saved.contains(field)
  }
}
