import test_tabs { css, open_tab }
import ./helpers { open_mold }

with test_tabs

test "the keyboard can ask why a face catches in the direction that he offered" {
  tab = open_tab("/")
  tab.click("Better direction, 0 of 3 stars")
  tab.type("Opening direction", "1")
  open_mold(tab)
  expect tab.is_focused("Try again") and tab.is_visible("Point at any face to see why.")
  tab.press("shift+tab")
  expect tab.count(css(".path")) == 2
}

test "the keyboard has a straightedge too" {
  tab = open_tab("/")
  expect tab.count(css(".straightedge")) == 0
  tab.press_in("Logbook", "tab")
  expect tab.is_focused("Face 1, facing up") and tab.count(css(".straightedge")) == 1
}
