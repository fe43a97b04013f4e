// What the page does with progress that's old or damaged, or that it can't save.
import test_tabs { css, open_blank_tab, open_tab, role }
import ./helpers {
  click_start_over, counts, hook_is_due, logbook_rows, mark_rightly, open_mold, open_with,
}

with test_tabs

const notice = "Your saved progress couldn't be read, so you're starting afresh."
const cut_short = `{"seed":1,"answered":`

test "progress from before the counts had bounds is still read" {
  tab = open_with("""
    \{"seed":775100665160,"level":"hidden","answered":6,"stars":[["straight",3],["hidden",1]],
    "right":4,"streak":1,"best_streak":3,"standings":[
    \{"kind":"hook","met":5,"missed":2,"due":"shrunk","since":6,"heading":180},
    \{"kind":"rib","met":0,"missed":0,"since":0,"heading":0}],"has_just_aimed":false}
    """)
  expect tab.is_visible("Part 7")
  expect tab.attribute("Hidden traps, 1 of 3 stars", "aria-pressed") == "true"
  expect counts(tab) == ["6", "4", "3"] and logbook_rows(tab) == ["Snap hook 5 2 shrunk"]
}

test "progress that can't be true is set aside, and he starts afresh" {
  set_time_limit(120s)
  for saved in [
    `{"answered":-3}`,
    `{"answered":1000000001}`,
    `{"answered":9223372036854775807}`,
    `{"answered":4,"right":5}`,
    `{"answered":4,"right":2,"best_streak":3}`,
    `{"answered":4,"right":2,"best_streak":1,"streak":2}`,
    `{"answered":4,"streak":-1}`,
    `{"answered":4,"stars":[["hidden",4]]}`,
    `{"answered":4,"stars":[["hidden",-1]]}`,
    `{"answered":4,"standings":[{"kind":"hook","met":9223372036854775807}]}`,
    `{"answered":4,"standings":[{"kind":"hook","met":1,"missed":2}]}`,
    `{"answered":4,"standings":[{"kind":"hook","missed":-1}]}`,
    `{"answered":4,"standings":[{"kind":"hook","due":"turned","since":5}]}`,
    `{"answered":4,"standings":[{"kind":"hook","met":1},{"kind":"hook","met":2}]}`,
    `{"answered":4,"level":"master","practice":"stud"}`,
    `{"answered":4,"practice":"boss"}`,
  ] {
    tab = open_with(saved, browser: saved)
    expect tab.is_visible("Part 1") and tab.is_visible(notice)
    open_mold(tab)
    tab.reload()
    expect tab.is_visible("Part 2") and tab.stored(:local, "progress.unread") == saved
    tab.close()
  }
}

test "he's told that his progress couldn't be read, until he has answered" {
  for saved in [cut_short, `{"seed":1,"answered":2,"right":5}`, "", "null", "[]"] {
    tab = open_with(saved, browser: "with {saved}")
    expect tab.is_visible("Part 1") and tab.texts(role(:alert)).has(notice)
    tab.press_in(css("#face-4"), "space")
    tab.reload()
    expect tab.is_visible("Part 1") and tab.is_visible(notice)
    expect tab.stored(:local, "progress") == saved

    open_mold(tab)
    expect not tab.is_visible(notice)
    tab.click("Next part")
    expect tab.is_visible("Part 2") and not tab.is_visible(notice)
    tab.reload()
    expect tab.is_visible("Part 2") and not tab.is_visible(notice)
    expect tab.stored(:local, "progress.unread") == saved
    tab.close()
  }
}

test "there's no notice on a first visit, or for damaged marks alone" {
  tab = open_tab("/")
  expect tab.is_visible("Part 1") and not tab.is_visible(notice)
  tab.store(:local, "progress", hook_is_due)
  tab.store(:local, "draft", `{"marks":`)
  tab.reload()
  expect tab.is_visible("Part 2") and not tab.is_visible(notice)
}

test "starting over takes the notice away in every tab, and sets the old text aside" {
  (first, second) = (open_with(cut_short), open_tab("/"))
  expect first.is_visible(notice) and second.is_visible(notice)
  click_start_over(first)
  expect not first.is_visible(notice) and not second.is_visible(notice)
  first.reload()
  expect not first.is_visible(notice) and first.stored(:local, "progress.unread") == cut_short
}

test "the notice doesn't follow him to another level or a new start, even if nothing can be saved" {
  tab = open_with(cut_short)
  tab.set_storage_full(each(false, true))
  if each(false, true) { tab.click("Hidden traps, 0 of 3 stars") } else { click_start_over(tab) }

  expect not tab.is_visible(notice)
}

test "a tab that still has his progress doesn't say that it's lost, until a reload loses it" {
  tab = open_with(hook_is_due)
  tab.store(:local, "progress", cut_short)
  expect tab.is_visible("Part 2") and not tab.is_visible(notice)
  tab.reload()
  expect tab.is_visible("Part 1") and tab.is_visible(notice)
}

test "starting over leaves no notice, even if the tab slept through the damage" {
  tab = if each(false, true) { open_with(hook_is_due) } else { open_tab("/") }
  tab.store(:local, "progress", cut_short, is_heard: false)
  click_start_over(tab)
  tab.reload()
  expect not tab.is_visible(notice) and tab.stored(:local, "progress.unread") == cut_short
}

test "on a phone, the notice is seen without scrolling, and covers nothing" {
  tab = open_with(cut_short)
  for (width, height) in [(320, 568), (360, 640), (740, 360)] {
    tab.resize(width, height)
    (box, panel) = (tab.bounding_box(css(".afresh")), tab.bounding_box(css(".panel")))
    footer = tab.bounding_box(css(".panel footer"))
    expect panel.x <= box.x and box.x + box.width <= F64(width)
    expect panel.y <= box.y and box.y + box.height <= footer.y
    expect footer.y + footer.height <= F64(height)
  }
}

test "counts that are at their limit stay there, and the drill goes on" {
  tab = open_with("""
    \{"answered":1000000000,"right":1000000000,"streak":1000000000,"best_streak":1000000000,
    "standings":[\{"kind":"hook","met":1000000000,"missed":1000000000}]}
    """)
  mark_rightly(tab)
  tab.reload()
  expect counts(tab) == ["1000000000", "1000000000", "1000000000"]
  expect tab.is_visible("Straight pull, 1 of 3 stars")
}

test "any seed that's saved deals a part that can be answered" {
  for seed in [Int.min_value(), -1, 0, Int.max_value()] {
    tab = open_with("\{\"seed\":{seed},\"answered\":4}", browser: "{seed}")
    mark_rightly(tab)
    tab.reload()
    expect tab.is_visible("Part 6") and tab.is_visible("Straight pull, 1 of 3 stars")
    tab.close()
  }
}

test "the drill goes on when nothing can be saved, or what's saved can't be read" {
  tab = open_blank_tab()
  tab.store(:local, "progress", "not JSON")
  tab.visit("/")
  tab.set_storage_full(true)
  open_mold(tab)
  tab.click("Next part")
  expect tab.is_visible("Part 2")
}

test "he can go on marking when nothing can be saved" {
  tab = open_tab("/")
  tab.set_storage_full(true)
  for face in [4, 5] { tab.press_in(css("#face-{face}"), "space") }
  expect tab.is_visible("2 faces marked")
}
