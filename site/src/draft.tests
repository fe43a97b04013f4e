import json
import test_tabs { css, open_tab }
import ./helpers { dealt, drawn_angle, open_mold, open_with }

with test_tabs

test "two tabs on one part share their marks, so neither wipes out the other's" {
  (first, second) = (open_tab("/"), open_tab("/"))
  first.press_in(css("#face-4"), "space")
  second.press_in(css("#face-5"), "space")
  expect first.is_visible("2 faces marked") and second.is_visible("2 faces marked")

  // The second has gone on to the next part, and the first is still showing its verdict.
  open_mold(first)
  second.press_in(css("#face-0"), "space")
  expect first.count(css(".face.marked")) == 2 and second.is_visible("1 face marked")
  first.click("Next part")
  expect first.is_visible("1 face marked")
}

test "a second try in one tab leaves the next part's draft alone" {
  // Only the body catches in this direction, so the next part asks for a direction too.
  first = open_with(json.encode(dealt(:master, 35)))
  second = open_tab("/")
  first.type("Opening direction", "-44")
  open_mold(first)
  first.click("Try again")
  second.type("Opening direction", "30")
  first.click("Turn 1° right")
  second.reload()
  expect (drawn_angle(first), drawn_angle(second)) == (-43.0, 30.0)
}

test "a second try in one tab leaves the next part's marks alone" {
  first = open_with(json.encode(dealt(:master, 1)))
  second = open_tab("/")
  first.type("Opening direction", "1")
  open_mold(first)
  first.click("Try again")
  second.press_in(css("#face-0"), "space")
  first.click("Turn 1° right")
  second.reload()
  expect drawn_angle(first) == 2.0 and second.is_visible("1 face marked")
}

test "starting over forgets the marks that he once made on the first part" {
  tab = open_tab("/")
  tab.press_in(css("#face-4"), "space")
  open_mold(tab)
  for label in ["Logbook", "Start over", "Forget it all"] { tab.click(label) }
  expect tab.is_visible("Part 1") and tab.is_visible("0 faces marked")
}

test "a draft that's damaged, or doesn't fit the part, can't turn it or mark a face it hasn't got" {
  for (draft, expected) in [
    (`{"marks":[22,22,23,999],"swing":40}`, "1 face marked"),
    (`{"seed":8,"marks":[4]}`, "0 faces marked"),
    (`{"marks":[-1]}`, "0 faces marked"),
    ("not JSON", "0 faces marked"),
  ] {
    tab = open_tab("/", browser: draft)
    tab.store(:local, "draft", draft, is_heard: false)
    tab.reload()
    expect tab.is_visible(expected) and drawn_angle(tab) == 0.0
    tab.close()
  }
}

test "he can go on marking when nothing can be saved" {
  tab = open_tab("/")
  tab.set_storage_full(true)
  for face in [4, 5] { tab.press_in(css("#face-{face}"), "space") }
  expect tab.is_visible("2 faces marked")
}
