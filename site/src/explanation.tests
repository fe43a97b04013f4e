import test_tabs { css, open_tab }
import ./helpers {
  drawn_angle, drawn_line, number, on_first_part, open_mold, polygon, tap_first_part,
}
import ./model { holds_steel }

with test_tabs

test "a trapped face's steel is traced to the part in both directions" {
  tab = open_tab("/")
  tap_first_part(tab, [(95.0, 0.0)])
  expect tab.count(css(".path")) == 0

  open_mold(tab)
  expect tab.is_visible("Point at any face to see why.")
  tap_first_part(tab, [(95.0, 0.0)])
  expect tab.is_visible("Trapped: the part is in the way in both directions.")
  expect tab.count(css(".path.blocked")) == 2

  up_to_the_barb = on_first_part(95.0, -40.0).y - on_first_part(95.0, 0.0).y
  expect number(tab.attribute(css(".path.forward line"), "y2")).is_near(up_to_the_barb, 0.01)
}

test "a free face says which half takes its steel" {
  tab = open_tab("/")
  open_mold(tab)
  tap_first_part(tab, [(135.0, 90.0)])
  expect tab.is_visible("Free: its steel leaves with the half that goes down.")
  expect tab.count(css(".path.blocked")) == 1 and tab.count(css(".path.forward.blocked")) == 1

  tab.focus("Face 8, facing up, free")
  expect tab.is_visible("Free: its steel leaves with the half that goes up.")

  tap_first_part(tab, [(0.0, 65.0)])
  expect tab.is_visible("Free: either half can slide along it.")
}

test "on a slanted part, a free face's steel leaves with the half that the face looks toward" {
  tab = open_tab("/")
  tab.click("On the slant, 0 of 3 stars")
  open_mold(tab)
  (corners, angle) = (polygon(tab, ".plastic"), drawn_angle(tab))
  pull = Vector.heading(angle.to_int_clamped())
  expect direction_name(pull) is not "up" | "down"

  for index in 0..tab.count(css(".face")) {
    face = drawn_line(tab, "#face-{index}")
    facing = face.outward().dot(pull)
    if facing.abs() < 0.01 { continue }
    tab.focus(css("#face-{index}"))
    expect tab.texts(css(".caption"))
      == if holds_steel(corners, face, 0.47, angle) {
        ["Trapped: the part is in the way in both directions."]
      } else {
        ["Free: its steel leaves with the half that goes {direction_name(pull * facing)}."]
      }
  }
}
