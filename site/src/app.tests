import test_tabs { css, open_tab }
import ./helpers { drawn_angle, on_first_part, polygon }

with test_tabs

test "the first part is drawn upright, with an arrow for each half" {
  tab = open_tab("/")
  corners = polygon(tab, ".plastic")
  expect corners.size == 22
  expect (corners[0] - on_first_part(0.0, 0.0)).length() < 0.01
  expect (corners[4] - on_first_part(110.0, -40.0)).length() < 0.01
  expect drawn_angle(tab) == 0.0
  expect tab.count(css(".arrow")) == 2
}
