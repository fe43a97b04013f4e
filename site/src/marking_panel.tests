import json
import test_tabs { css, open_tab }
import ./faces { leaves_mold }
import ./helpers {
  dealt, faces_with, groove_traps, hook_traps, is_at, open_mold, open_with, tap_first_part,
}

with test_tabs

test "marking all six traps of the first part is a perfect answer" {
  tab = open_tab("/")
  tap_first_part(tab, hook_traps + groove_traps)
  open_mold(tab)
  expect tab.texts(css(".panel h2")) == ["You found every trap"]
  expect tab.texts(css(".tally li")) == ["6 found", "0 missed", "0 marked but free"]
  expect tab.is_visible("The halves caught on 2 features.")
}

test "a missed face and a free one that was marked are each shown where they are" {
  tab = open_tab("/")
  tap_first_part(tab, hook_traps[..2] + groove_traps + [(160.0, 0.0), (135.0, 90.0)])
  open_mold(tab)
  expect tab.texts(css(".panel h2")) == ["You missed 1 trapped face"]
  expect tab.texts(css(".tally li")) == ["5 found", "1 missed", "2 marked but free"]
  expect tab.texts(css(".outcomes div")) == ["Groove 3 of 3 found", "Snap hook 2 of 3 found"]
  expect tab.texts(css(".outcomes p")) == [lesson(:hook)]

  (missed, free) = (faces_with(tab, "missed"), faces_with(tab, "false_alarm"))
  expect missed.size == 1 and is_at(missed[0], 95.0, 0.0)
  expect free.size == 2 and is_at(free[0], 160.0, 0.0) and is_at(free[1], 135.0, 90.0)
}

test "marking too much isn't perfect" {
  tab = open_tab("/")
  tap_first_part(tab, hook_traps + groove_traps + [(0.0, 65.0)])
  open_mold(tab)
  expect tab.texts(css(".panel h2")) == ["You marked 1 free face"]
    and tab.count(css(".earned")) == 0
}

test "nothing gives the traps away before the mold opens, and marks can't be changed after" {
  tab = open_tab("/")
  expect tab.count(css(".face")) == tab.count(css(".face.unjudged"))
  open_mold(tab)
  tap_first_part(tab, hook_traps)
  expect tab.count(css(".face.marked")) == 0 and tab.count(css(".face.missed")) == 6
}

test "when a part has no trap, marking nothing is right, and both halves glide away" {
  free = List.filled_by(40, seed => dealt(:hidden, seed)).first_where(progress => {
    puzzle = progress.next_puzzle()
    leaves_mold(puzzle.part.outline, puzzle.pull())
  })

  tab = open_with(json.encode(free else panic("all forty parts have traps")))
  expect tab.has_text(css(".brief"), "Some parts have no trap at all.")
  open_mold(tab)
  expect tab.texts(css(".panel h2")) == ["Right: it leaves the mold"]
  expect tab.count(css(".half")) == 2 and tab.count(css(".caught")) == 0
}
