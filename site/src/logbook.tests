import test_tabs { css, open_tab }
import ./helpers { groove_traps, mark_every_trap, open_mold, polygon, tap_first_part }

with test_tabs

test "the logbook starts empty" {
  tab = open_tab("/")
  tab.click("Logbook")
  expect tab.texts(css(".stats dd")) == ["0", "0", "0"] and tab.count(css(".logbook .empty")) == 1
  tab.press("escape")
  expect tab.count(css(".logbook")) == 0
}

test "the logbook counts each trap that was met, and each that was missed" {
  tab = open_tab("/")
  tap_first_part(tab, groove_traps)
  open_mold(tab)
  tab.click("Logbook")
  expect tab.texts(css(".stats dd")) == ["1", "0", "0"]
  expect tab.texts(css(".logbook tbody tr")) == ["Snap hook 1 1 turned", "Groove 1 0 no"]
}

test "the best run outlasts a mistake" {
  tab = open_tab("/")
  for is_right in [true, true, false, true] {
    if is_right { mark_every_trap(tab) }
    open_mold(tab)
    tab.click("Next part")
  }

  tab.click("Logbook")
  expect tab.texts(css(".stats dd")) == ["4", "3", "2"]
}

test "starting over asks first, and then goes back to the first part" {
  tab = open_tab("/")
  first = polygon(tab, ".plastic")
  open_mold(tab)
  tab.click("Next part")
  tab.click("Logbook")
  tab.click("Start over")
  tab.click("Cancel")
  expect tab.texts(css(".stats dd")) == ["1", "0", "0"]

  tab.click("Start over")
  tab.click("Forget it all")
  expect tab.count(css(".logbook, .coming-back")) == 0
  tab.reload()
  expect tab.is_visible("Part 1") and polygon(tab, ".plastic") == first
}
