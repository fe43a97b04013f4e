import test_tabs { BrowserTab, css, open_tab, wait }
import ./features { Kind }
import ./helpers {
  counts, groove_traps, logbook_rows, mark_rightly, open_mold, open_with, polygon, tap_first_part,
}

with test_tabs

test "the logbook starts empty" {
  tab = open_tab("/")
  tab.click("Logbook")
  expect tab.texts(css(".stats dd")) == ["0", "0", "0"] and tab.count(css(".logbook .empty")) == 1
  tab.press("escape")
  expect tab.count(css(".logbook")) == 0
}

test "the logbook counts each trap that was met, and each that was missed" {
  tab = open_tab("/")
  tap_first_part(tab, groove_traps)
  open_mold(tab)
  expect counts(tab) == ["1", "0", "0"]
  expect logbook_rows(tab) == ["Snap hook 1 1 turned", "Groove 1 0 no"]
}

test "the best run outlasts a mistake" {
  tab = open_tab("/")
  for is_right in [true, true, false, true] {
    if is_right { mark_rightly(tab) } else { open_mold(tab) }
    tab.click("Next part")
  }

  expect counts(tab) == ["4", "3", "2"]
}

test "starting over asks first, and then goes back to the first part" {
  tab = open_tab("/")
  first = polygon(tab, ".plastic")
  open_mold(tab)
  tab.click("Next part")
  tab.click("Logbook")
  tab.click("Start over")
  tab.click("Cancel")
  expect tab.texts(css(".stats dd")) == ["1", "0", "0"]

  tab.click("Start over")
  tab.click("Forget it all")
  expect tab.count(css(".logbook, .coming-back")) == 0
  tab.reload()
  expect tab.is_visible("Part 1") and polygon(tab, ".plastic") == first
}

test "a second Enter, or a second Space, on \"Logbook\" keeps the part and his marks" {
  tab = open_tab("/")
  first = polygon(tab, ".plastic")
  for face in [4, 5, 6] { tab.press_in(css("#face-{face}"), "space") }
  key = each("enter", "space")
  tab.press_in("Logbook", key)
  tab.press(key)
  expect tab.count(css(".practicing")) == 0 and polygon(tab, ".plastic") == first
  expect tab.count(css(".face.marked")) == 3
}

// The progress of someone who has met this many of the features.
fn having_met(count: Size) -> Text {
  standings = Kind.all[..count].map(kind => "\{\"kind\":\"{kind.name}\",\"met\":1}")
  "\{\"seed\":1,\"answered\":{count},\"standings\":[{standings.join(",")}]}"
}

fn shows_top_of_logbook(tab: BrowserTab) -> Bool {
  (title, logbook) = (tab.bounding_box(css(".logbook h2")), tab.bounding_box(css(".logbook")))
  0.0 <= logbook.y <= title.y and title.y + title.height <= logbook.y + logbook.height
}

test "on a phone, a logbook that lists all ten features opens with its title in view" {
  tab = open_with(having_met(10))
  tab.resize(390, 664)
  key = each("enter", "space")
  tab.press_in("Logbook", key)
  expect tab.count(css(".logbook tbody tr")) == 10 and shows_top_of_logbook(tab)
  tab.press(key)
  wait(1s)
  expect shows_top_of_logbook(tab)
}

// All that he could lose: his part, his marks and his progress.
fn his_work(tab: BrowserTab) -> (Text?, Int, Text?) {
  part = tab.attribute(css(".plastic"), "points")
  (part, tab.count(css(".face.marked")), tab.stored(:local, "progress"))
}

test "whatever it lists, the logbook opens at its top, and keys that follow change nothing" {
  set_time_limit(240s)
  tab = open_with(having_met(each(0..=10)))
  tab.press_in(css("#face-0"), "space")
  before = his_work(tab)
  for (width, height) in [(1280, 800), (390, 664), (320, 568), (568, 270)] {
    tab.resize(width, height)
    for key in ["enter", "space"] {
      tab.press_in("Logbook", key)
      expect shows_top_of_logbook(tab) and tab.count(css(".logbook :focus")) == 1
      for _ in 0..2 {
        tab.press(key)
        expect his_work(tab) == before
      }

      tab.press("escape")
    }
  }
}

test "a second Enter, or a second Space, on \"Start over\" forgets nothing" {
  tab = open_with(having_met(3))
  (before, key) = (his_work(tab), each("enter", "space"))
  tab.click("Logbook")
  tab.press_in("Start over", key)
  expect tab.is_visible("Start over?")
  tab.press(key)
  expect his_work(tab) == before
}

test "the keys still reach \"Snap hook\" past a full table, and practice it" {
  tab = open_with(having_met(10))
  tab.press_in("Logbook", "enter")
  hook = css(".practice-picker button", text: "Snap hook")
  for _ in 0..10 {
    if not tab.is_focused(hook) { tab.press("tab") }
  }

  tab.press("enter")
  expect tab.texts(css(".practicing p")) == ["Practicing: Snap hook"]
}
