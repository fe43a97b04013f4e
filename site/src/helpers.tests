// Steps on the page, and ways to read it back, for all the page tests.
import test_tabs { BrowserTab, css, open_blank_tab, open_tab, wait }
import ./frame { Frame }
import ./model { frees_part, holds_steel }
import ./puzzle { Puzzle }
import ./shapes { dealt_by }
import ./slides { Choice, Slide }
import ./solutions { right_choice }
import ./undercuts { letter, undercuts_of }
import ./vector { Line, Vector }

// This deals a part with 26 faces. A turned hook, a lip and a groove each trap three of them.
pub const hook_is_due = """
  \{"seed":1,"level":"straight","answered":1,
  "standings":[\{"kind":"hook","met":1,"missed":1,"due":"turned","since":1,"heading":0}]}
  """

// Opens the page on some saved progress. Tabs share their storage unless their browsers differ.
pub fn open_with(saved: Str, browser: Str = "tab") -> BrowserTab {
  tab = open_blank_tab(browser: browser)
  tab.store(:local, "progress", saved)
  tab.visit("/")
  tab
}

pub fn number(text: Str?) -> F64 { text?.to_float() else panic("expected a number") }

pub fn polygon(tab: BrowserTab, selector: Str) -> List<Vector> {
  points = tab.attribute(css(selector), "points") else panic("{selector} has no points")
  points.split(' ').list().map(pair => {
    (x, y) = pair.cut(',')
    Vector { x: number(x), y: number(y) }
  })
}

// The angle in an element's transform, which has it as "rotate(DEGREES)".
pub fn rotation(tab: BrowserTab, selector: Str) -> F64 {
  transform = tab.attribute(css(selector), "transform") else panic("{selector} has no transform")
  (_, rest) = transform.cut_text("rotate(")
  number(rest?.cut(')').0)
}

// The opening direction, as the lanes show it.
pub fn drawn_angle(tab: BrowserTab) -> F64 { rotation(tab, ".lanes") }

// Where a point of the first part is drawn. That part is 320 wide, runs from -80 down to 130, and
// is scaled so that its bottom corners are 246 from the middle.
pub fn on_first_part(x: F64, y: F64) -> Vector {
  Vector { x: x - 160.0, y: y - 25.0 } * (246.0 / F64.hypot(160.0, 105.0))
}

pub fn tap(tab: BrowserTab, at: Vector) {
  tab.point_at(css("#stage"), at.x, at.y)
  tab.pointer_down()
  tab.pointer_up()
}

pub fn drawn_line(tab: BrowserTab, selector: Str) -> Line {
  ends = ["x1", "y1", "x2", "y2"].map(name => number(tab.attribute(css(selector), name)))
  Line { from: Vector { x: ends[0], y: ends[1] }, to: Vector { x: ends[2], y: ends[3] } }
}

// The lines of the faces that have this class, in order round the outline.
pub fn faces_with(tab: BrowserTab, class: Str) -> List<Line> {
  selectors = List.filled_by(tab.count(css(".face")), index => "#face-{index}.{class}")
  selectors.filter(it => tab.count(css(it)) == 1).map(it => drawn_line(tab, it))
}

// Whether a line's middle is at this point of the first part.
pub fn is_at(line: Line, x: F64, y: F64) -> Bool {
  (line.at(0.5) - on_first_part(x, y)).length() < 0.01
}

// The middles of the first part's trapped faces: three under its hook, and three in its side
// groove.
pub const hook_traps: List<(F64, F64)> = [(95.0, -40.0), (80.0, -20.0), (95.0, 0.0)]
pub const groove_traps: List<(F64, F64)> = [(300.0, 50.0), (280.0, 65.0), (300.0, 80.0)]

pub fn tap_first_part(tab: BrowserTab, places: [(F64, F64)]) {
  for (x, y) in places { tap(tab, on_first_part(x, y)) }
}

// Opens the mold, and waits for the verdict.
pub fn open_mold(tab: BrowserTab) {
  tab.click("Open the mold")
  wait(2s)
}

pub fn area(corners: [Vector]) -> F64 {
  var twice = 0.0
  for i, corner in corners { twice += corner.cross(corners[(i + 1) % corners.size]) }
  twice.abs() / 2.0
}

// Answers whatever part is drawn, going only by the drawing and the model.
fn mark_every_trap(tab: BrowserTab) {
  (corners, angle) = (polygon(tab, ".plastic"), drawn_angle(tab))
  for index, face in faces_with(tab, "face") {
    if holds_steel(corners, face, 0.47, angle) { tab.press_in(css("#face-{index}"), "space") }
  }
}

// Answers a part to mark, and returns the features that the verdict has a row for.
pub fn mark_rightly(tab: BrowserTab, may_have_no_trap: Bool = false) -> ignorable List<Text> {
  expect tab.is_visible("Tap every trapped face")
  mark_every_trap(tab)
  open_mold(tab)
  expect tab.texts(css(".tally .missed, .tally .false_alarm")) == ["0 missed", "0 marked but free"]
  expect may_have_no_trap or tab.is_visible("You found every trap")
  tab.texts(css(".outcomes strong"))
}

// Asks to be shown an answer, and waits for its verdict.
pub fn be_shown(tab: BrowserTab) {
  tab.click("Show me")
  wait(2s)
}

pub fn click_start_over(tab: BrowserTab) {
  for label in ["Logbook", "Start over", "Forget it all"] { tab.click(label) }
}

// The name of each kind that's listed as coming back, and then the twist that's due.
pub fn coming_back(tab: BrowserTab) -> List<Text> {
  tab.texts(css(`.coming-back strong, .coming-back [aria-current="step"]`))
}

// Each row has a kind's name, how often it was met and missed, and how it returns.
pub fn logbook_rows(tab: BrowserTab) -> List<Text> {
  tab.click("Logbook")
  rows = tab.texts(css(".logbook tbody tr"))
  tab.click("Close")
  rows
}

// The logbook's count of parts, of right ones, and his best run.
pub fn counts(tab: BrowserTab) -> List<Text> {
  tab.click("Logbook")
  found = tab.texts(css(".stats dd"))
  tab.click("Close")
  found
}

// The level that he's on, with its stars.
pub fn level(tab: BrowserTab) -> Text? {
  tab.attribute(css(`.levels [aria-pressed="true"]`), "aria-label")
}

// The part that his saved progress deals, which is the one on the page until he answers.
fn saved_part(tab: BrowserTab) -> Puzzle {
  dealt_by(tab.stored(:local, "progress") else panic("no progress is saved"))
}

// The directions that the model finds to work. The drawing is rounded, which could misjudge a wall
// that's exactly along the pull, so this goes by the exact corners, and checks that they're drawn.
pub fn working_directions(tab: BrowserTab) -> List<Int> {
  (puzzle, drawn) = (saved_part(tab), polygon(tab, ".plastic"))
  corners = puzzle.part.outline.corners().map(it => Frame.around(puzzle).place(Vector.of(it)))
  expect drawn.size == corners.size
  for i, corner in corners { expect (drawn[i] - corner).length() < 0.01 }
  List.filled_by(181, n => n - 90).filter(swing => frees_part(corners, F64(swing)))
}

pub fn offer(tab: BrowserTab, swing: Int) {
  tab.type("Opening direction", "{swing}")
  open_mold(tab)
}

// With nothing saved, this deals the first part. Its hook is undercut A, and its groove is B.
pub fn open_side_actions(browser: Str = "tab") -> BrowserTab {
  tab = open_tab("/", browser: browser)
  tab.click("Side actions, 0 of 3 stars")
  tab
}

pub fn to_right(rise: Int) -> Choice { :slide(Slide { side: :right, rise }) }
pub fn to_left(rise: Int) -> Choice { :slide(Slide { side: :left, rise }) }

// Makes a choice for each undercut, from A on.
pub fn choose(tab: BrowserTab, choices: [Choice]) {
  for i, choice in choices {
    match choice {
      :no_slide => tab.click("{letter(i)}: No slide can free it")
      :slide(slide) => {
        tab.click("{letter(i)}: Slide to the {slide.side.name}")
        tab.type("Tilt of slide {letter(i)}", "{slide.rise}")
      }
    }
  }
}

// A right answer about the slides of the part that his saved progress deals.
pub fn right_choices(tab: BrowserTab) -> List<Choice> {
  puzzle = saved_part(tab)
  surfaces = puzzle.surfaces()
  undercuts_of(surfaces).map(it => right_choice(puzzle, surfaces, it))
}

// The buttons that are pressed, each followed by its slide's tilt if it has one.
pub fn chosen(tab: BrowserTab) -> List<Text> {
  tab.texts(css(`.chooser [aria-pressed="true"], .chooser output`))
}
