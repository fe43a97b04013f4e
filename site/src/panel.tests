import random
import test_tabs { BrowserTab, css, open_blank_tab, open_tab, wait }
import ./helpers {
  coming_back, drawn_angle, groove_traps, mark_rightly, open_mold, polygon, tap_first_part,
}

with test_tabs

test "a missed hook comes back turned, shrunk and tucked away, and then leaves the list" {
  tab = open_tab("/")
  tap_first_part(tab, groove_traps)
  open_mold(tab)
  for passed, twist in Twist.all {
    expect coming_back(tab) == ["Snap hook", twist.name]
    expect tab.count(css(".coming-back .done")) == passed
    tab.click("Next part")
    expect mark_rightly(tab).has("Snap hook, {twist.title}")
  }

  expect coming_back(tab).is_empty()
}

test "a missed hook follows him to another level" {
  tab = open_tab("/")
  tap_first_part(tab, groove_traps)
  open_mold(tab)
  tab.click("On the slant, 0 of 3 stars")
  expect coming_back(tab) == ["Snap hook", "turned"]
  expect mark_rightly(tab).has("Snap hook, turned")
}

test "three right answers earn three stars and the next level" {
  tab = open_tab("/")
  for number in 1..=3 {
    expect tab.is_visible("Part {number}") and tab.count(css(".earned")) == number - 1
    expect tab.count(css(".promotion")) == 0
    mark_rightly(tab)
    if number < 3 { tab.click("Next part") }
  }

  expect tab.is_visible("3 right in a row")
  expect tab.texts(css(".promotion")) == ["Three stars. You move up to Hidden traps."]
  tab.click("Next part")
  expect tab.attribute("Hidden traps, 0 of 3 stars", "aria-pressed") == "true"
}

test "on slanted parts, the page's verdict is the one that the drawing calls for" {
  tab = open_tab("/")
  tab.click("On the slant, 0 of 3 stars")
  for _ in 0..3 {
    mark_rightly(tab, may_have_no_trap: true)
    tab.click("Next part")
  }
}

test "a reload shows the same part, and can't take back an answer" {
  tab = open_tab("/")
  tab.click("Open the mold")
  expect coming_back(tab).is_empty()
  tab.reload()
  expect tab.is_visible("Part 2")
    and coming_back(tab) == ["Snap hook", "turned", "Groove", "turned"]

  drawn = polygon(tab, ".plastic")
  tab.reload()
  expect polygon(tab, ".plastic") == drawn
}

test "changing level while the mold is opening leaves no verdict on the new part" {
  tab = open_tab("/")
  tab.press_in(css("#face-20"), "space")
  tab.click("Open the mold")
  tab.click("Hidden traps, 0 of 3 stars")
  wait(3s)
  expect tab.is_visible("0 faces marked") and tab.count(css(".half, .face.missed")) == 0
  expect tab.is_enabled("Open the mold")
}

test "a double click on Next doesn't answer the next part, and nor does a second Enter" {
  tab = open_tab("/")
  open_mold(tab)
  tab.double_click("Next part")
  expect tab.is_visible("Part 2") and tab.is_enabled("Open the mold")

  open_mold(tab)
  tab.press("enter")
  tab.press("enter")
  expect tab.is_visible("Part 3") and tab.is_enabled("Open the mold")
}

test "two tabs that answer the same part count it once" {
  (first, second) = (open_tab("/"), open_tab("/"))
  first.click("Open the mold")
  wait(2s)
  expect second.is_visible("Part 2") and first.is_visible("Next part")

  // A tab that slept through a save still can't count its old part.
  second.store(:local, "progress", `{"seed":5,"answered":7}`, is_heard: false)
  open_mold(second)
  second.reload()
  expect second.is_visible("Part 8")
}

test "the drill goes on when nothing can be saved, or what's saved can't be read" {
  tab = open_blank_tab()
  tab.store(:local, "progress", "not JSON")
  tab.visit("/")
  tab.set_storage_full(true)
  open_mold(tab)
  tab.click("Next part")
  expect tab.is_visible("Part 2")
}

test "pressing the level that he's already on keeps the part and his marks" {
  tab = open_tab("/")
  tab.press_in(css("#face-4"), "space")
  tab.click("Straight pull, 0 of 3 stars")
  expect tab.is_visible("1 face marked")
}

test "a reload keeps the faces that he has marked" {
  tab = open_tab("/")
  for face in [4, 5, 6] { tab.press_in(css("#face-{face}"), "space") }
  tab.reload()
  expect tab.is_visible("3 faces marked") and tab.is_checked("Face 5, facing down")
}

test "whatever he has done to a part, a reload changes nothing, and each new part starts bare" {
  set_time_limit(480s)
  tab = open_tab("/")
  var rng = random.new(1)
  for _ in 0..70 {
    (faces, drawn) = (tab.count(css(".face")), polygon(tab, ".plastic"))
    match rng.below(8) {
      0 => tab.click(css(".levels button:nth-of-type({rng.between(3, 4)})"))
      1 => if tab.is_enabled("Open the mold") {
        open_mold(tab)
        if tab.is_visible("Next part") { tab.click("Next part") } else { tab.reload() }
      }
      2 if faces > 0 => if tab.is_enabled("Clear") { tab.click("Clear") }
      2 => tab.click("Turn 1° left")
      _ if faces > 0 => tab.press_in(css("#face-{rng.below(faces)}"), "space")
      else => tab.type("Opening direction", "{rng.between(-90, 90)}")
    }

    if polygon(tab, ".plastic") != drawn {
      expect tab.is_visible("0 faces marked") or tab.is_visible("upright")
    }

    before = (tab.screen(), drawn_angle(tab))
    tab.reload()
    expect (tab.screen(), drawn_angle(tab)) == before
  }
}
