import test_tabs { BrowserTab, css, open_blank_tab, open_tab, wait }
import ./helpers {
  click_start_over, coming_back, counts, hook_is_due, level, logbook_rows, mark_rightly, offer,
  open_mold, open_with, polygon,
}
import ./vector { Vector }

with test_tabs

fn practice(tab: BrowserTab, feature: Str) {
  tab.click("Logbook")
  tab.click(feature)
  expect tab.count(css(".logbook")) == 0
}

fn practicing(tab: BrowserTab) -> List<Text> { tab.texts(css(".practicing p")) }

fn part(tab: BrowserTab) -> List<Vector> { polygon(tab, ".plastic") }

test "a beginner can choose any of the ten features, and his answer counts as usual" {
  tab = open_tab("/")
  first = part(tab)
  tab.click("Logbook")
  expect tab.count(css(".logbook tbody tr")) == 0
  expect tab.texts(css(".practice-picker button")) == [
    "Snap hook", "Rib", "Groove", "Lip", "Notch", "Leaning fin", "Dovetail", "Stud", "T-slot",
    "Barbs",
  ]

  tab.click("Dovetail")
  expect tab.count(css(".logbook")) == 0 and level(tab) == "Straight pull, 0 of 3 stars"
  expect part(tab) != first and practicing(tab) == ["Practicing: Dovetail"]
  expect counts(tab) == ["0", "0", "0"]

  expect mark_rightly(tab).has("Dovetail") and level(tab) == "Straight pull, 1 of 3 stars"
  expect logbook_rows(tab).has("Dovetail 1 0 no")
}

test "practice goes up with him through three levels, and ends at the fourth" {
  set_time_limit(120s)
  tab = open_tab("/")
  practice(tab, "Dovetail")
  for title in ["Straight pull", "Hidden traps", "On the slant"] {
    for stars in 0..3 {
      expect level(tab) == "{title}, {stars} of 3 stars"
      expect practicing(tab) == ["Practicing: Dovetail"] and mark_rightly(tab).has("Dovetail")
      tab.click("Next part")
    }
  }

  expect level(tab) == "Better direction, 0 of 3 stars" and tab.is_visible("Opening direction")
  expect practicing(tab).is_empty()
  tab.click("On the slant, 3 of 3 stars")
  expect practicing(tab).is_empty()
}

test "a reload and a second tab keep the feature, the part and his marks" {
  first = open_tab("/")
  practice(first, "Stud")
  for face in [0, 1] { first.press_in(css("#face-{face}"), "space") }
  with_stud = part(first)
  first.reload()
  second = open_tab("/")
  for is_chosen_again in [false, true] {
    if is_chosen_again { practice(first, "Stud") }
    for tab in [first, second] {
      expect part(tab) == with_stud and tab.is_visible("2 faces marked")
      expect practicing(tab) == ["Practicing: Stud"]
    }
  }

  practice(second, "Barbs")
  with_barbs = part(second)
  for tab in [first, second] {
    expect part(tab) == with_barbs and with_barbs != with_stud and tab.is_visible("0 faces marked")
    expect practicing(tab) == ["Practicing: Barbs"]
  }

  first.click("Stop")
  expect part(first) == part(second) and part(first) != with_barbs
  expect practicing(first).is_empty() and practicing(second).is_empty()
  expect counts(first) == ["0", "0", "0"]
}

test "from a direction, practice takes him to the slant, and it ends when he goes on to slides" {
  tab = open_with(`{"seed":1,"level":"master","answered":2,"right":2,"stars":[["master",2]]}`)
  expect tab.count(css(".afresh")) == 0 and practicing(tab).is_empty()

  // Another browser answers the same part, so that this one keeps its two stars.
  other = open_with(tab.stored(:local, "progress") else "", browser: "other")
  expect part(other) == part(tab)
  offer(other, 35)
  expect other.has_text(css(".brief p"), "from 30° right to 39° right works")

  practice(tab, "Rib")
  expect level(tab) == "On the slant, 0 of 3 stars" and tab.is_visible("Tap every trapped face")
  expect tab.is_visible("Better direction, 2 of 3 stars") and mark_rightly(tab).has("Rib")

  tab.click("Side actions, 0 of 3 stars")
  expect practicing(tab).is_empty() and tab.is_visible("Can a slide free it?")
  expect part(tab) == part(open_tab("/", browser: "a beginner's"))
}

test "starting over ends practice" {
  tab = open_tab("/")
  first = part(tab)
  practice(tab, "T-slot")
  click_start_over(tab)
  expect part(tab) == first and practicing(tab).is_empty()
  tab.reload()
  expect part(tab) == first and practicing(tab).is_empty()
}

test "a missed feature comes back beside the one that he practices" {
  tab = open_with(hook_is_due)
  practice(tab, "Stud")
  rows = mark_rightly(tab)
  expect rows.has("Stud") and rows.has("Snap hook, turned")
  expect coming_back(tab) == ["Snap hook", "shrunk"]
}

test "he's only told that a part may have no trap while that's so" {
  tab = open_tab("/")
  practice(tab, "Notch")
  tab.click("Hidden traps, 0 of 3 stars")
  expect practicing(tab) == ["Practicing: Notch"] and not tab.has_text(css("#brief"), "no trap")
  tab.click("Stop")
  expect tab.has_text(css("#brief"), "no trap")
}

test "choosing the same feature leaves a verdict alone, and the logbook shows which it is" {
  tab = open_tab("/")
  practice(tab, "Lip")
  open_mold(tab)
  before = tab.screen()
  tab.click("Logbook")
  expect tab.texts(css(`.practice-picker [aria-pressed="true"]`)) == ["Lip"]
  tab.click(css(".practice-picker button", text: "Lip"))
  expect tab.screen() == before and tab.is_visible("Next part")
}

test "changing or stopping practice while the mold opens keeps the answer, and leaves no verdict" {
  tab = open_tab("/")
  practice(tab, "Stud")
  tab.click("Open the mold")
  if each(false, true) { tab.click("Stop") } else { practice(tab, "Rib") }
  wait(3s)
  expect tab.is_visible("Part 2") and tab.count(css(".half")) == 0
  expect tab.is_enabled("Open the mold")
}

test "a tab that slept through a change of practice still gets the feature that he chooses" {
  for saved in [`{"seed":5,"practice":"barbs"}`, `{"seed":5,"practice":"stud"}`, `{"seed":5}`] {
    tab = open_with(`{"seed":4,"practice":"stud"}`, browser: saved)
    tab.store(:local, "progress", saved, is_heard: false)
    practice(tab, "Stud")
    shown = part(tab)
    expect practicing(tab) == ["Practicing: Stud"]
    tab.reload()
    expect practicing(tab) == ["Practicing: Stud"] and part(tab) == shown
    tab.close()
  }
}

test "he can practice when nothing can be saved" {
  tab = open_tab("/")
  tab.set_storage_full(true)
  practice(tab, "Barbs")
  expect practicing(tab) == ["Practicing: Barbs"] and mark_rightly(tab).has("Barbs")
}

test "practice can be started and stopped with the keys" {
  tab = open_tab("/")
  tab.press_in("Logbook", "enter")
  tab.press("tab")
  expect tab.is_focused("Snap hook")
  for key in ["tab", "tab", "enter"] { tab.press(key) }
  expect practicing(tab) == ["Practicing: Groove"] and tab.is_focused("Logbook")

  for key in ["tab", "tab"] { tab.press(key) }
  expect tab.is_focused("Stop")
  tab.press("space")
  expect practicing(tab).is_empty() and tab.is_focused(css("#drawing"))
}

test "on a narrow phone, a finger starts and stops practice, and the question stays in sight" {
  tab = open_blank_tab()
  tab.add_touch_screen()
  tab.resize(320, 568)
  tab.visit("/")
  tab.tap("Logbook")
  for box in tab.bounding_boxes(css(".practice-picker button")) {
    expect box.x >= 0.0 and box.x + box.width <= 320.0 and box.height >= 44.0
  }

  expect not tab.overflows_horizontally(css(".logbook, .practice-picker button"))
  tab.tap("Leaning fin")
  (panel, footer) = (tab.bounding_box(css(".panel")), tab.bounding_box(css(".panel footer")))
  for box in tab.bounding_boxes(css(".practicing > *, .panel h2")) {
    expect panel.y <= box.y and box.y + box.height <= footer.y
  }

  stop = tab.bounding_box("Stop")
  expect min(stop.width, stop.height) >= 44.0
    and not tab.overflows_horizontally(css("html, .panel"))
  tab.tap("Stop")
  expect practicing(tab).is_empty()
}
