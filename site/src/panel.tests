import test_tabs { css, open_tab, wait }
import ./helpers { coming_back, groove_traps, mark_rightly, open_mold, tap_first_part }

with test_tabs

test "a missed hook comes back turned, shrunk and tucked away, and then leaves the list" {
  tab = open_tab("/")
  tap_first_part(tab, groove_traps)
  open_mold(tab)
  for passed, twist in Twist.all {
    expect coming_back(tab) == ["Snap hook", twist.name]
    expect tab.count(css(".coming-back .done")) == passed
    tab.click("Next part")
    expect mark_rightly(tab).has("Snap hook, {twist.title}")
  }

  expect coming_back(tab).is_empty()
}

test "a missed hook follows him to another level" {
  tab = open_tab("/")
  tap_first_part(tab, groove_traps)
  open_mold(tab)
  tab.click("On the slant, 0 of 3 stars")
  expect coming_back(tab) == ["Snap hook", "turned"]
  expect mark_rightly(tab).has("Snap hook, turned")
}

test "three right answers earn three stars and the next level" {
  tab = open_tab("/")
  for number in 1..=3 {
    expect tab.is_visible("Part {number}") and tab.count(css(".earned")) == number - 1
    expect tab.count(css(".promotion")) == 0
    mark_rightly(tab)
    if number < 3 { tab.click("Next part") }
  }

  expect tab.is_visible("3 right in a row")
  expect tab.texts(css(".promotion")) == ["Three stars. You move up to Hidden traps."]
  tab.click("Next part")
  expect tab.attribute("Hidden traps, 0 of 3 stars", "aria-pressed") == "true"
}

test "on slanted parts, the page's verdict is the one that the drawing calls for" {
  tab = open_tab("/")
  tab.click("On the slant, 0 of 3 stars")
  for _ in 0..3 {
    mark_rightly(tab, may_have_no_trap: true)
    tab.click("Next part")
  }
}

test "changing level while the mold is opening leaves no verdict on the new part" {
  tab = open_tab("/")
  tab.press_in(css("#face-20"), "space")
  tab.click("Open the mold")
  tab.click("Hidden traps, 0 of 3 stars")
  wait(3s)
  expect tab.is_visible("0 faces marked") and tab.count(css(".half, .face.missed")) == 0
  expect tab.is_enabled("Open the mold")
}

test "a double click on Next doesn't answer the next part, and nor does a second Enter" {
  tab = open_tab("/")
  open_mold(tab)
  tab.double_click("Next part")
  expect tab.is_visible("Part 2") and tab.is_enabled("Open the mold")

  open_mold(tab)
  tab.press("enter")
  tab.press("enter")
  expect tab.is_visible("Part 3") and tab.is_enabled("Open the mold")
}

test "pressing the level that he's already on keeps the part and his marks" {
  tab = open_tab("/")
  tab.press_in(css("#face-4"), "space")
  tab.click("Straight pull, 0 of 3 stars")
  expect tab.is_visible("1 face marked")
}
