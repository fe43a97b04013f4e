import json
import test_tabs { BoundingBox, css, open_tab }
import ./dealer { next_puzzle }
import ./frame { Frame }
import ./helpers {
  choose, drawn_angle, drawn_line, faces_with, number, on_first_part, open_mold, open_with, polygon,
  tap_first_part,
}
import ./levels { Level }
import ./model { holds_steel }
import ./shapes { beginner_at }

with test_tabs

test "a trapped face's steel is traced to the part in both directions" {
  tab = open_tab("/")
  tap_first_part(tab, [(95.0, 0.0)])
  expect tab.count(css(".path")) == 0

  open_mold(tab)
  expect tab.is_visible("Point at any face to see why.")
  tap_first_part(tab, [(95.0, 0.0)])
  expect tab.is_visible("Trapped: the part is in the way in both directions.")
  expect tab.count(css(".path.blocked")) == 2

  up_to_the_barb = on_first_part(95.0, -40.0).y - on_first_part(95.0, 0.0).y
  expect number(tab.attribute(css(".path.forward line"), "y2")).is_near(up_to_the_barb, 0.01)
}

test "a free face says which half takes its steel" {
  tab = open_tab("/")
  open_mold(tab)
  tap_first_part(tab, [(135.0, 90.0)])
  expect tab.is_visible("Free: its steel leaves with the half that goes down.")
  expect tab.count(css(".path.blocked")) == 1 and tab.count(css(".path.forward.blocked")) == 1

  tab.focus("Face 8, facing up, free")
  expect tab.is_visible("Free: its steel leaves with the half that goes up.")

  tap_first_part(tab, [(0.0, 65.0)])
  expect tab.is_visible("Free: either half can slide along it.")
}

test "on a slanted part, a free face's steel leaves with the half that the face looks toward" {
  tab = open_tab("/")
  tab.click("On the slant, 0 of 3 stars")
  open_mold(tab)
  (corners, angle) = (polygon(tab, ".plastic"), drawn_angle(tab))
  pull = Vector.heading(angle.to_int_clamped())
  expect direction_name(pull) is not "up" | "down"

  for index in 0..tab.count(css(".face")) {
    face = drawn_line(tab, "#face-{index}")
    facing = face.outward().dot(pull)
    if facing.abs() < 0.01 { continue }
    tab.focus(css("#face-{index}"))
    expect tab.texts(css(".caption"))
      == if holds_steel(corners, face, 0.47, angle) {
        ["Trapped: the part is in the way in both directions."]
      } else {
        ["Free: its steel leaves with the half that goes {direction_name(pull * facing)}."]
      }
  }
}

// How far the caption is from a point of the stage, in the stage's units.
fn gap(caption: BoundingBox, stage: BoundingBox, point: Vector) -> F64 {
  zoom = stage.width / 640.0
  (x, y) = (stage.x + (point.x + 320.0) * zoom, stage.y + (point.y + 320.0) * zoom)
  across = x - x.clamp(caption.x, caption.x + caption.width)
  across.hypot(y - y.clamp(caption.y, caption.y + caption.height)) / zoom
}

fn is_on_screen(box: BoundingBox, width: Int, height: Int) -> Bool {
  (0.0 <= box.x and box.x + box.width <= F64(width))
    and (0.0 <= box.y and box.y + box.height <= F64(height))
}

// A face is drawn up to this far to each side of its line.
const half_stroke = 6.0

test "on a phone, the caption is whole and covers none of the part, whichever face he taps" {
  set_time_limit(120s)
  (width, height) = each((844, 340), (568, 270), (390, 664), (320, 568))
  tab = open_with(`{"seed":10,"level":"slanted"}`)
  tab.resize(width, height)
  (stage, part) = (tab.bounding_box(css("#stage")), tab.bounding_box(css(".plastic")))
  faces = faces_with(tab, "face")
  outline = faces.flat_map(face => List.filled_by(50, n => face.at(F64(n) / 50.0)))
  open_mold(tab)
  for taps in 0..=faces.size {
    if taps > 0 {
      at = faces[taps - 1].at(0.5)
      tab.finger_down(css("#stage"), at.x, at.y)
      tab.finger_up()
    }

    caption = tab.bounding_box(css(".caption"))
    expect tab.has_text(css(".caption"), "Point at any face") == (taps == 0)
    expect is_on_screen(caption, width, height) and tab.bounding_box(css(".plastic")) == part
    expect not outline.any(point => gap(caption, stage, point) < half_stroke)
  }
}

// No part reaches further than this from the middle of the stage.
const reach = 246.0

test "every part lies within the same circle" (seed: Int, level: Level) {
  puzzle = next_puzzle(beginner_at(level, seed))
  corners = puzzle.part.outline.corners().map(it => Frame.around(puzzle).place(Vector.of(it)))
  expect corners.all(it => it.length() < reach + 0.001)
}

// Phones held both ways, tablets and windows, with some on each side of a change of layout.
const screens: List<(Int, Int)> = [
  (568, 270), (568, 320), (667, 331), (832, 400), (844, 340), (932, 430), (320, 568), (360, 560),
  (390, 664), (600, 601), (832, 1100), (834, 1100), (850, 560), (1024, 700), (1199, 600),
  (1200, 340), (1200, 600), (1200, 800), (1920, 1080),
]

test "on any screen, the caption is whole and clear of that circle, and the drawing keeps still" {
  set_time_limit(240s)
  level = each(Level.slanted, Level.direction, Level.side)

  tab = open_with(json.encode(beginner_at(level, 1)))
  if level == :direction { tab.type("Opening direction", "-45") }
  if level == :side { choose(tab, [:no_slide, :no_slide]) }
  stages = screens.map(((width, height)) => {
    tab.resize(width, height)
    tab.bounding_box(css("#stage"))
  })

  open_mold(tab)
  var said = Set<Text>()
  for face in 0..=tab.count(css(".face")) {
    if face > 0 { tab.focus(css("#face-{face - 1}")) }
    words = tab.texts(css(".caption"))[0]
    if said.has(words) { continue }
    said.add(words)
    for i, (width, height) in screens {
      tab.resize(width, height)
      (caption, stage) = (tab.bounding_box(css(".caption")), tab.bounding_box(css("#stage")))
      expect stage == stages[i] and gap(caption, stage, Vector {}) >= reach + half_stroke
      expect is_on_screen(caption, width, height)
        and not tab.overflows_horizontally(css(".caption"))
      expect not caption.overlaps(tab.bounding_box(css(".panel")))
      expect is_on_screen(tab.bounding_box(css(".panel .primary")), width, height)
    }
  }

  expect said.size >= 4
  expect level != :direction
    or said.has("Free: its steel leaves with the half that goes down and right.")
}
