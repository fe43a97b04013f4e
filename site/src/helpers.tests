// Reads the drawing back from the page.
import test_tabs { BrowserTab, css }
import ./vector { Vector }

pub fn number(text: Str?) -> F64 { text?.to_float() else panic("expected a number") }

pub fn polygon(tab: BrowserTab, selector: Str) -> List<Vector> {
  points = tab.attribute(css(selector), "points") else panic("{selector} has no points")
  points.split(' ').list().map(pair => {
    (x, y) = pair.cut(',')
    Vector { x: number(x), y: number(y) }
  })
}

// The opening direction, from the transform of the lanes, which is "rotate(DEGREES)".
pub fn drawn_angle(tab: BrowserTab) -> F64 {
  number(tab.attribute(css(".lanes"), "transform")?.strip_prefix("rotate(")?.strip_suffix(")"))
}

// Where a point of the first part is drawn. That part is 320 wide, runs from -80 down to 130, and
// is scaled so that its bottom corners are 246 from the middle.
pub fn on_first_part(x: F64, y: F64) -> Vector {
  Vector { x: x - 160.0, y: y - 25.0 } * (246.0 / F64.hypot(160.0, 105.0))
}
