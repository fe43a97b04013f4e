import test_tabs { css, open_tab, wait }
import ./helpers { hook_traps, on_first_part, polygon, tap_first_part }

with test_tabs

test "the top half catches under the hook and in the groove, and the bottom half doesn't" {
  tab = open_tab("/")
  expect tab.count(css(".half")) == 0
  tab.click("Open the mold")
  expect tab.count(css(".half")) == 2 and tab.count(css(".forward.caught .pocket")) == 2
  expect tab.count(css(".backward.caught")) == 0

  under_hook = [(110.0, -40.0), (80.0, -40.0), (80.0, 0.0), (110.0, 0.0)]
  drawn = polygon(tab, ".pocket:nth-of-type(1) .heat")
  expect drawn.size == 4
  for i, (x, y) in under_hook { expect (drawn[i] - on_first_part(x, y)).length() < 0.01 }
}

test "the verdict waits for the halves to catch, and taps in the meantime change nothing" {
  tab = open_tab("/")
  tab.click("Open the mold")
  tap_first_part(tab, hook_traps)
  expect tab.is_disabled("Open the mold") and tab.count(css(".face.missed")) == 0
  wait(2s)
  expect tab.count(css(".face.missed")) == 6 and tab.count(css(".face.marked")) == 0
}
