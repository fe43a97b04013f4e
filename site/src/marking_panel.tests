import json
import test_tabs { BrowserTab, css, open_tab }
import ./dealer { next_puzzle }
import ./faces { leaves_mold }
import ./helpers {
  coming_back, faces_with, groove_traps, hook_is_due, hook_traps, is_at, logbook_rows, open_mold,
  open_with, tap_first_part,
}
import ./shapes { beginner_at }

with test_tabs

test "marking all six traps of the first part is a perfect answer" {
  tab = open_tab("/")
  tap_first_part(tab, hook_traps + groove_traps)
  open_mold(tab)
  expect tab.texts(css(".panel h2")) == ["You found every trap"]
  expect tab.texts(css(".tally li")) == ["6 found", "0 missed", "0 marked but free"]
  expect tab.is_visible("The halves caught on 2 features.")
}

test "a missed face and a free one that was marked are each shown where they are" {
  tab = open_tab("/")
  tap_first_part(tab, hook_traps[..2] + groove_traps + [(160.0, 0.0), (135.0, 90.0)])
  open_mold(tab)
  expect tab.texts(css(".panel h2")) == ["You missed 1 trapped face"]
  expect tab.texts(css(".tally li")) == ["5 found", "1 missed", "2 marked but free"]
  expect tab.texts(css(".outcomes div")) == ["Groove 3 of 3 found", "Snap hook 2 of 3 found"]
  expect tab.texts(css(".outcomes p")) == [lesson(:hook)]

  (missed, free) = (faces_with(tab, "missed"), faces_with(tab, "false_alarm"))
  expect missed.size == 1 and is_at(missed[0], 95.0, 0.0)
  expect free.size == 2 and is_at(free[0], 160.0, 0.0) and is_at(free[1], 135.0, 90.0)
}

test "marking too much isn't perfect" {
  tab = open_tab("/")
  tap_first_part(tab, hook_traps + groove_traps + [(0.0, 65.0)])
  open_mold(tab)
  expect tab.texts(css(".panel h2")) == ["You marked 1 free face"]
    and tab.count(css(".earned")) == 0
}

test "nothing gives the traps away before the mold opens, and marks can't be changed after" {
  tab = open_tab("/")
  expect tab.count(css(".face")) == tab.count(css(".face.unjudged"))
  open_mold(tab)
  tap_first_part(tab, hook_traps)
  expect tab.count(css(".face.marked")) == 0 and tab.count(css(".face.missed")) == 6
}

test "when a part has no trap, marking nothing is right, and both halves glide away" {
  free = List.filled_by(40, seed => beginner_at(:hidden, seed)).first_where(progress => {
    puzzle = next_puzzle(progress)
    leaves_mold(puzzle.part.outline, puzzle.pull())
  })

  tab = open_with(json.encode(free else panic("all forty parts have traps")))
  expect tab.has_text(css(".brief"), "Some parts have no trap at all.")
  open_mold(tab)
  expect tab.texts(css(".panel h2")) == ["Right: it leaves the mold"]
  expect tab.count(css(".half")) == 2 and tab.count(css(".caught")) == 0
}

// The trapped faces of the part that `hook_is_due` deals.
const hook_faces: List<Int> = [4, 5, 6]
const lip_faces: List<Int> = [12, 13, 14]
const groove_faces: List<Int> = [22, 23, 24]

const held_hook =
  "Snap hook, turned 3 of 3 found It will come back again, because free faces were marked."

fn answer(tab: BrowserTab, faces: [Int]) {
  for face in faces { tab.press_in(css("#face-{face}"), "space") }
  open_mold(tab)
}

fn every_face(tab: BrowserTab) -> List<Int> { List.filled_by(tab.count(css(".face")), i => i) }

test "marking every face, on three parts running, doesn't move a missed hook on" {
  set_time_limit(120s)
  tab = open_with(hook_is_due)
  answer(tab, every_face(tab))
  expect tab.texts(css(".panel h2")) == ["You marked 17 free faces"]
  expect tab.texts(css(".outcomes li")) == [held_hook, "Groove 3 of 3 found", "Lip 3 of 3 found"]
  expect coming_back(tab) == ["Snap hook", "turned"]
  expect logbook_rows(tab) == ["Snap hook 2 1 turned", "Groove 1 0 no", "Lip 1 0 no"]
  for _ in 0..2 {
    tab.click("Next part")
    answer(tab, every_face(tab))
    expect coming_back(tab) == ["Snap hook", "turned"]
  }
}

test "one free face costs the star, but the hook moves on" {
  tab = open_with(hook_is_due)
  answer(tab, hook_faces + lip_faces + groove_faces + [0])
  expect tab.count(css(".earned, .outcomes p")) == 0
  expect coming_back(tab) == ["Snap hook", "shrunk"]
}

test "two free faces hold the hook, and make nothing else due" {
  tab = open_with(hook_is_due)
  answer(tab, hook_faces + lip_faces + groove_faces + [0, 18])
  expect tab.count(css(".earned")) == 0 and tab.texts(css(".outcomes li"))[0] == held_hook
  expect coming_back(tab) == ["Snap hook", "turned"]
}

test "a hook that's held stays ahead of a groove that's missed on the same part" {
  tab = open_with(hook_is_due)
  answer(tab, hook_faces + lip_faces + [0, 18])
  expect tab.texts(css(".outcomes li"))[0] == held_hook
  expect coming_back(tab) == ["Snap hook", "turned", "Groove", "turned"]
  expect logbook_rows(tab) == ["Snap hook 2 1 turned", "Groove 1 1 turned", "Lip 1 0 no"]
}

// The lessons under each row of the verdict.
fn lessons(tab: BrowserTab) -> List<List<Text>> {
  rows = tab.count(css(".outcomes li"))
  List.filled_by(rows, n => tab.texts(css(".outcomes li:nth-child({n + 1}) p")))
}

test "a kind's lesson is given once, under the first of its rows that has a miss" {
  two_grooves = `{"seed":0,"level":"straight"}`
  tab = open_with(two_grooves)
  open_mold(tab)
  expect tab.texts(css(".outcomes strong")) == ["Groove", "Snap hook", "Groove"]
  expect lessons(tab) == [[lesson(:groove)], [lesson(:hook)], []]

  other = open_with(two_grooves, browser: "other")
  answer(other, [15, 16, 17])
  expect other.texts(css(".outcomes div"))[0] == "Groove 3 of 3 found"
  expect lessons(other) == [[], [lesson(:hook)], [lesson(:groove)]]
}
