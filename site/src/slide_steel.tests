import test_tabs { BrowserTab, css, wait }
import ./helpers {
  be_shown, choose, on_first_part, open_mold, open_side_actions, open_with, polygon, to_left,
  to_right,
}
import ./shapes { saved_for_slides }

with test_tabs

// Where on the first part each pocket that holds a half begins.
fn catches(tab: BrowserTab) -> List<Text> {
  List.filled_by(tab.count(css(".pocket")), n => {
    start = polygon(tab, ".pocket:nth-of-type({n + 1}) .heat")[0]
    if (start - on_first_part(110.0, -40.0)).length() < 0.01 { return "hook" }
    if (start - on_first_part(320.0, 50.0)).length() < 0.01 { "groove" } else { "elsewhere" }
  })
}

test "the groove's slide goes right out of the mold, and the halves catch at the hook alone" {
  tab = open_side_actions()
  choose(tab, [:no_slide, to_right(0)])
  open_mold(tab)
  expect tab.count(css(".slide")) == 1 and catches(tab) == ["hook"]

  (slide, part) = (tab.bounding_box(css("#slide-1 .withdrawn")), tab.bounding_box(css(".plastic")))
  block = tab.bounding_box(css(".forward .block"))
  expect (slide.x - (block.x + block.width)).abs() < 4.0

  // It's still level with the groove, whose middle is 145 down a part that's 210 high.
  expect (slide.y + slide.height / 2.0 - (part.y + part.height * 145.0 / 210.0)).abs() < 2.0
}

test "a bad slide stays in its undercut, and the halves catch there too" {
  tab = open_side_actions()
  choose(tab, [:no_slide, each(to_right(1), to_right(-1), to_left(0))])
  open_mold(tab)
  expect tab.count(css("#slide-1 .stuck")) == 1 and tab.count(css(".withdrawn")) == 0
  expect catches(tab) == ["hook", "groove"]

  be_shown(tab)
  expect tab.count(css(".stuck")) == 0 and catches(tab) == ["hook"]
}

test "if slides free every undercut, neither half catches" {
  tab = open_with(saved_for_slides(18))
  count = tab.count(css(".undercut"))
  choose(tab, List.filled(count, :no_slide))
  open_mold(tab)
  expect tab.count(css(".pocket")) == count and tab.count(css(".slide")) == 0

  be_shown(tab)
  expect tab.count(css(".withdrawn")) == count and tab.count(css(".caught, .pocket")) == 0
}

test "the verdict waits for the slides, and then for the halves" {
  tab = open_side_actions()
  choose(tab, [:no_slide, to_right(0)])
  tab.click("Open the mold")
  wait(1.9s)
  expect tab.count(css(".outcomes")) == 0 and tab.count(css(".earned")) == 0
  wait(100ms)
  expect tab.count(css(".outcomes")) == 1 and tab.count(css(".earned")) == 1
}
