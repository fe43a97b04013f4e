import test_tabs { css, open_tab, wait }
import ./helpers {
  choose, drawn_line, on_first_part, open_mold, open_side_actions, polygon, rotation, to_left,
  to_right,
}
import ./vector { Vector }

with test_tabs

fn is_drawn_through(drawn: [Vector], corners: [(F64, F64)]) -> Bool {
  drawn.size == corners.size
    and corners.all(((x, y)) => drawn.any(it => (it - on_first_part(x, y)).length() < 0.01))
}

test "each undercut is highlighted and lettered, and only in a round that asks for slides" {
  tab = open_tab("/")
  expect tab.count(css(".undercut")) == 0
  tab.click("Side actions, 0 of 3 stars")
  expect tab.texts(css(".undercut text")) == ["A", "B"]
  expect is_drawn_through(polygon(tab, "#undercut-0 polyline"), [
    (110.0, -40.0), (80.0, -40.0), (80.0, 0.0), (110.0, 0.0),
  ])
  expect is_drawn_through(polygon(tab, "#undercut-1 polyline"), [
    (320.0, 50.0), (280.0, 50.0), (280.0, 80.0), (320.0, 80.0),
  ])
}

test "an arrow shows which way each slide goes" {
  tab = open_side_actions()
  expect tab.count(css(".slide-arrow")) == 0
  for (choice, degrees) in [(to_right(0), 90.0), (to_right(30), 60.0), (to_left(-10), 260.0)] {
    choose(tab, [:no_slide, choice])
    expect tab.count(css(".slide-arrow")) == 1
      and rotation(tab, "#undercut-1 .slide-arrow") == degrees
  }
}

test "a wrong undercut is only told apart with the verdict" {
  tab = open_side_actions()
  choose(tab, [:no_slide, :no_slide])
  tab.click("Open the mold")
  expect tab.count(css(".wrong")) == 0
  wait(2s)
  expect tab.texts(css(".undercut.wrong text")) == ["B"]
}

test "the drawing shows the rib in the way of the hook's slide, but only once the mold is opened" {
  tab = open_side_actions()
  choose(tab, [to_right(0), to_right(0)])
  expect tab.count(css(".obstacles line")) == 0
  open_mold(tab)
  flank = drawn_line(tab, ".obstacles line:nth-of-type(2)")
  expect is_drawn_through([flank.from, flank.to], [(216.667, -40.0), (210.0, 0.0)])
  expect tab.texts(css(".blockers")) == ["In its way: Rib."]

  tab.click("Try again")
  expect tab.count(css(".obstacles line")) == 0
}

test "a slide that's tilted into the groove's roof has that roof in its way" {
  tab = open_side_actions()
  choose(tab, [:no_slide, to_right(1)])
  open_mold(tab)
  roof = drawn_line(tab, ".obstacles line:nth-of-type(1)")
  expect is_drawn_through([roof.from, roof.to], [(320.0, 50.0), (280.0, 50.0)])
  expect tab.texts(css(".blockers")) == ["In its way: Groove."]
}
