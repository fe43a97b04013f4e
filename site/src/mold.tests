import test_tabs { BrowserTab, css, open_tab, wait }
import ./helpers {
  drawn_angle, faces_with, hook_traps, on_first_part, open_mold, polygon, rotation, tap_first_part,
}
import ./frame { extent, stage_size }
import ./model { is_deep_in_plastic }
import ./vector { Vector }

with test_tabs

test "the top half catches under the hook and in the groove, and the bottom half doesn't" {
  tab = open_tab("/")
  expect tab.count(css(".half")) == 0
  tab.click("Open the mold")
  expect tab.count(css(".half")) == 2 and tab.count(css(".forward.caught .pocket")) == 2
  expect tab.count(css(".backward.caught")) == 0

  under_hook = [(110.0, -40.0), (80.0, -40.0), (80.0, 0.0), (110.0, 0.0)]
  drawn = polygon(tab, ".pocket:nth-of-type(1) .heat")
  expect drawn.size == 4
  for i, (x, y) in under_hook { expect (drawn[i] - on_first_part(x, y)).length() < 0.01 }
}

test "the verdict waits for the halves to catch, and taps in the meantime change nothing" {
  tab = open_tab("/")
  tab.click("Open the mold")
  tap_first_part(tab, hook_traps)
  expect tab.is_disabled("Open the mold") and tab.count(css(".face.missed")) == 0
  wait(2s)
  expect tab.count(css(".face.missed")) == 6 and tab.count(css(".face.marked")) == 0
}

test "on a slanted part, the guides, the steel and the traced paths all follow the pull" {
  tab = open_tab("/")
  tab.click("On the slant, 0 of 3 stars")
  angle = drawn_angle(tab)
  tab.point_at(css("#stage"), 10.0, 10.0)
  expect rotation(tab, ".straightedge") == angle

  open_mold(tab)
  expect angle.floor_mod(90.0) != 0.0
  expect rotation(tab, ".dial + .arrow") == angle
    and rotation(tab, ".arrow + .arrow") == angle + 180.0
  expect rotation(tab, ".mold") == angle

  // Each corner of a pocket is the end of a trapped face.
  way = if tab.count(css(".forward.caught")) == 1 { "forward" } else { "backward" }
  ends = faces_with(tab, "missed").flat_map(line => [line.from, line.to])
  for corner in polygon(tab, ".{way} .pocket:nth-of-type(1) .heat") {
    expect ends.any(end => (end - corner.turned(angle.to_int_clamped())).length() < 0.1)
  }

  tab.focus(css("#face-0"))
  expect rotation(tab, ".path.forward") == angle
    and rotation(tab, ".path.backward") == angle + 180.0
}

// The corners of a piece of steel on the stage, before the style sheet has moved it.
fn closed_shape(tab: BrowserTab, selector: Str) -> List<Vector> {
  polygon(tab, selector).map(it => it.turned(rotation(tab, ".mold").to_int_clamped()))
}

// How far the style sheet has moved a piece. A test only sees where an animation ends, so
// test/motion.py looks at the way there.
fn travel_of(tab: BrowserTab, selector: Str) -> Vector {
  (stage, box) = (tab.bounding_box(css("#stage")), tab.bounding_box(css(selector)))
  shown = Vector { x: box.x + box.width / 2.0 - stage.x, y: box.y + box.height / 2.0 - stage.y }
  corners = polygon(tab, selector)
  (left, right) = extent(corners.map(it => it.x))
  (top, bottom) = extent(corners.map(it => it.y))
  closed = Vector { x: left + right, y: top + bottom } / 2.0
  shown * (stage_size / stage.width)
    - Vector { x: stage_size, y: stage_size } / 2.0
    - closed.turned(rotation(tab, ".mold").to_int_clamped())
}

test "each half ends up along its own arrow, and its way there is clear of the part" {
  for (level, is_still) in [
    ("Straight pull", false), ("On the slant", false), ("Hidden traps", true),
  ] {
    tab = open_tab("/", browser: level)
    tab.set_reduced_motion(is_still)
    tab.click("{level}, 0 of 3 stars")
    open_mold(tab)
    (plastic, angle) = (polygon(tab, ".plastic"), drawn_angle(tab).to_int_clamped())
    for (block, arrow) in [(".forward .block", angle), (".backward .block", angle + 180)] {
      travel = travel_of(tab, block)
      expect (travel - Vector.heading(arrow) * 72.0).length() < 1.0
      for corner in closed_shape(tab, block) {
        for step in 0..=12 {
          expect not is_deep_in_plastic(plastic, corner + travel * (F64(step) / 12.0))
        }
      }
    }
  }
}

test "the steel that's locked in stays in the part" {
  tab = open_tab("/")
  open_mold(tab)
  for n in 1..=2 {
    expect travel_of(tab, ".pocket:nth-of-type({n}) .heat").length() < 1.0
  }
}
