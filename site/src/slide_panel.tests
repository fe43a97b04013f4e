import test_tabs { BrowserTab, css, open_blank_tab, wait }
import ./helpers {
  be_shown, choose, chosen, click_start_over, coming_back, groove_traps, hook_traps, logbook_rows,
  offer, open_mold, open_side_actions, open_with, polygon, tap_first_part, to_left, to_right,
}
import ./model { slides_out }
import ./shapes { part_for_slides, saved_for_slides }
import ./slides { all_slides }
import ./undercuts { undercuts_of }
import ./vector { Vector }

with test_tabs

const question = "Can a slide free it?"

// Each row's letter, its features, and whether he was right.
fn rows(tab: BrowserTab) -> List<Text> { tab.texts(css(".outcomes li > div")) }

fn solutions(tab: BrowserTab) -> List<Text> { tab.texts(css(".solution")) }

const first_solutions: List<Text> = [
  "It needs a lifter, or a change to the part.",
  "Only a level slide to the right works.",
]

fn stars(tab: BrowserTab) -> Int { tab.count(css(".earned")) }

fn is_first_part(tab: BrowserTab) -> Bool {
  first = open_side_actions(browser: "a beginner's {Random.below(1_000_000)}")
  is_same = polygon(tab, ".plastic") == polygon(first, ".plastic")
  first.close()
  is_same
}

test "a right answer earns a star, changes no feature's record, and leads to a new part" {
  tab = open_side_actions()
  tab.click("B: Slide to the right")
  expect tab.is_disabled("Open the mold")
  tab.reload()
  expect chosen(tab) == ["Right →", "level"] and tab.is_disabled("Open the mold")
  tab.click("A: No slide can free it")
  open_mold(tab)
  expect rows(tab) == ["A Snap hook Correct", "B Groove Correct"]
  expect solutions(tab) == first_solutions
  expect stars(tab) == 1 and tab.is_visible("Side actions, 1 of 3 stars")
  expect coming_back(tab).is_empty() and logbook_rows(tab).is_empty()

  tab.click("Next part")
  expect tab.is_visible(question) and not is_first_part(tab)
  expect chosen(tab).is_empty()
}

test "a wrong slide brings its feature back, and a second try is accepted but isn't recorded" {
  tab = open_side_actions()
  choose(tab, [to_right(0), to_right(0)])
  open_mold(tab)
  expect rows(tab) == ["A Snap hook Wrong", "B Groove Correct"] and stars(tab) == 0
  expect logbook_rows(tab) == ["Snap hook 1 1 turned"] and not tab.is_visible("Next part")

  saved = tab.stored(:local, "progress")
  tab.click("Try again")
  expect chosen(tab) == ["Right →", "level", "Right →", "level"]
  tab.click("A: No slide can free it")
  open_mold(tab)
  expect tab.is_visible("Every choice is right") and stars(tab) == 0
  expect solutions(tab) == first_solutions
  expect coming_back(tab) == ["Snap hook", "turned"] and tab.stored(:local, "progress") == saved

  tab.click("Next part")
  expect tab.is_visible("Tap every trapped face")
  open_mold(tab)
  expect tab.texts(css(".outcomes strong")).has("Snap hook, turned")
  tab.click("Next part")
  expect tab.is_visible(question) and not is_first_part(tab)
}

test "the slides that work are kept from him until he asks, and only his first answer counts" {
  tab = open_side_actions()
  for i, choice in [to_right(1), to_right(-1), to_left(0), :no_slide] {
    if i > 0 { tab.click("Try again") }
    choose(tab, [:no_slide, choice])
    open_mold(tab)
    expect rows(tab) == ["A Snap hook Correct", "B Groove Wrong"] and solutions(tab).is_empty()
  }

  tab.click("Show me")
  expect chosen(tab) == ["No slide can free it", "Right →", "level"]
  wait(2s)
  expect tab.is_visible("This is a right answer") and stars(tab) == 0
  expect rows(tab) == ["A Snap hook Correct", "B Groove Shown"]
    and solutions(tab) == first_solutions
  expect logbook_rows(tab) == ["Groove 1 1 turned"] and coming_back(tab) == ["Groove", "turned"]
}

test "two wrong choices bring both features back, and a reload can't take that back" {
  tab = open_side_actions()
  choose(tab, [to_right(45), :no_slide])
  open_mold(tab)
  expect tab.is_visible("2 choices are wrong")
  expect rows(tab) == ["A Snap hook Wrong", "B Groove Wrong"]
  expect tab.texts(css(".choice")) == ["Slide to the right, 45° up.", "No slide."]
  expect logbook_rows(tab) == ["Snap hook 1 1 turned", "Groove 1 1 turned"]
  tab.reload()
  expect tab.is_visible("Tap every trapped face")
}

test "the part is the very first until he has answered it, and again after starting over" {
  tab = open_side_actions()
  tab.click("A: No slide can free it")
  for level in ["Straight pull", "Side actions"] { tab.click("{level}, 0 of 3 stars") }
  expect is_first_part(tab) and chosen(tab).is_empty()

  choose(tab, [:no_slide, to_right(0)])
  open_mold(tab)
  for label in ["Straight pull, 0 of 3 stars", "Side actions, 1 of 3 stars"] { tab.click(label) }
  expect tab.is_visible(question) and not is_first_part(tab)

  click_start_over(tab)
  marked = polygon(tab, ".plastic")
  tab.click("Side actions, 0 of 3 stars")
  expect tab.is_visible(question) and polygon(tab, ".plastic") == marked
}

test "the third star for a direction moves him up, to slides on the first part" {
  tab = open_with(`{"seed":1,"level":"master","answered":2,"right":2,"stars":[["master",2]]}`)
  offer(tab, 35)
  expect tab.has_text(css(".brief p"), "from 30° right to 39° right works")
  expect tab.texts(css(".promotion")) == ["Three stars. You move up to Side actions."]
  tab.click("Next part")
  expect tab.is_visible(question) and is_first_part(tab)
}

test "someone who already had three stars for directions stays where he was" {
  tab = open_with(`{"seed":1,"level":"master","answered":3,"right":3,"stars":[["master",3]]}`)
  expect tab.count(css(".afresh")) == 0 and tab.is_visible("Side actions, 0 of 3 stars")
  offer(tab, 35)
  expect tab.has_text(css(".brief p"), "from 30° right to 39° right works")
  tab.click("Next part")
  expect tab.attribute("Better direction, 3 of 3 stars", "aria-pressed") == "true"
}

test "a slide tilts by whole degrees as far as 45°, and one to the other side starts level" {
  tab = open_side_actions()
  for (rise, further, shown) in [(-44, "down", "45° down"), (44, "up", "45° up")] {
    choose(tab, [to_left(rise)])
    for _ in 0..2 { tab.click("Tilt slide A 1° {further}") }
    tab.click("A: Slide to the left")
    expect tab.texts(css(".tilter output")) == [shown]
  }

  tab.click("A: Slide to the right")
  expect tab.texts(css(".tilter output")) == ["level"]
}

test "his choices can't be changed while the mold opens" {
  tab = open_side_actions()
  choose(tab, [:no_slide, to_right(0)])
  tab.click("Open the mold")
  expect ["A: Slide to the left", "Tilt of slide B", "Open the mold"].all(it => tab.is_disabled(it))
}

test "a row names each spread of slides by its ends" {
  (right, left) = (Side.right, Side.left)
  expect solution([Spread { side: right, lowest: -36, highest: 36 }])
    == "Only a slide to the right from 36° down to 36° up works."
  expect solution([
    Spread { side: left, lowest: -5, highest: 0 },
    Spread { side: left, lowest: 45, highest: 45 },
  ]) == "Only a slide to the left from 5° down to level, or a slide to the left at 45° up works."
}

test "on grown parts, the model's answer earns a star, and each row gives the model's slides" {
  set_time_limit(120s)
  for seed in 0..8 {
    (tab, puzzle) = (open_with(saved_for_slides(seed), browser: "{seed}"), part_for_slides(seed))
    (corners, surfaces) = (puzzle.part.outline.corners().map(Vector.of), puzzle.surfaces())
    answers = undercuts_of(surfaces).map(undercut => {
      faces = undercut.among(surfaces).map(it => it.line)
      all_slides().filter(it => slides_out(corners, faces, it.heading() - puzzle.turn))
    })

    choose(tab, answers.map(slides => slides.last().map(it => Choice.slide(it)) else :no_slide))
    open_mold(tab)
    expect stars(tab) == 1 and solutions(tab).size == answers.size
    for i, slides in answers {
      said = solutions(tab)[i]
      expect said.contains("lifter") == slides.is_empty()
      for end in [slides.first(), slides.last()].filter_map(it => it) {
        expect said.contains(end.side.name) and said.contains(" {tilt_in_words(end.rise)}")
      }
    }

    tab.close()
  }
}

test "a whole round can be answered with the keys" {
  tab = open_side_actions()
  tab.press_in("Logbook", "tab")
  expect tab.is_focused("A: Slide to the left")
  for key in ["tab", "tab", "space", "tab", "tab", "enter", "tab", "tab", "tab", "right"] {
    tab.press(key)
  }

  expect chosen(tab) == ["No slide can free it", "Right →", "1° up"]
  for key in ["tab", "tab", "enter"] { tab.press(key) }
  wait(2s)
  expect tab.is_focused("Try again")
  for key in ["enter", "tab"] { tab.press(key) }
  expect tab.is_focused("A: Slide to the left")

  tab.press_in("Tilt of slide B", "left")
  tab.press_in("Open the mold", "enter")
  wait(2s)
  expect tab.is_visible("Every choice is right") and tab.is_focused("Next part")
}

// It's all in the panel, and not under the main button.
fn is_in_sight(tab: BrowserTab, target: Str) -> Bool {
  (box, panel) = (tab.bounding_box(target), tab.bounding_box(css(".panel")))
  panel.y <= box.y and box.y + box.height <= tab.bounding_box(css(".panel footer")).y + 1.0
}

test "on a narrow phone, a finger makes four choices while the drawing stays in sight" {
  tab = open_blank_tab()
  tab.add_touch_screen()
  tab.resize(320, 568)
  tab.store(:local, "progress", saved_for_slides(6))
  tab.visit("/")
  stage = tab.bounding_box(css("#stage"))
  expect stage.width >= 270.0 and is_in_sight(tab, "A: No slide can free it")

  for name in ["A", "B", "C", "D"] {
    for control in ["{name}: Slide to the left", "Tilt slide {name} 1° up"] {
      // It's measured first, since the look shrinks a button that has just been pressed.
      box = tab.bounding_box(control)
      expect min(box.width, box.height) >= 44.0
      tab.tap(control)
      expect is_in_sight(tab, "Tilt of slide {name}") and tab.bounding_box(css("#stage")) == stage
    }
  }

  expect chosen(tab).count(it => it == "1° up") == 4
  expect not tab.overflows_horizontally(css("html, .panel"))

  // With keys, each control comes into sight as it's reached.
  tab.focus("A: Slide to the left")
  for _ in 0..23 {
    tab.press("tab")
    expect is_in_sight(tab, css(".chooser :focus"))
  }

  tab.tap("Open the mold")
  wait(2s)
  expect tab.count(css(".outcomes li")) == 4 and not tab.overflows_horizontally(css("html, .panel"))
}

test "he's told that a slide on a mark will do, and can still choose a degree between them" {
  tab = open_side_actions()
  expect tab.has_text(css(".panel"), "If any slide works, one on a mark does.")
  choose(tab, [:no_slide, to_right(0)])
  expect tab.count(css("#chooser-1 .ticks span")) == 7

  tab.press_in("Tilt of slide B", "right")
  expect chosen(tab) == ["No slide can free it", "Right →", "1° up"]
  open_mold(tab)
  expect rows(tab) == ["A Snap hook Correct", "B Groove Wrong"]
}

test "a slider's seven marks can be seen, and each is where the thumb gives its angle" {
  tab = open_blank_tab()
  if each(false, true) { tab.add_touch_screen() }
  tab.resize(each(320, 1280), 568)
  tab.visit("/")
  for label in ["Side actions, 0 of 3 stars", "B: Slide to the right"] { tab.click(label) }
  slider = tab.bounding_box("Tilt of slide B")
  marks = tab.bounding_boxes(css(".ticks span"))
  expect marks.size == 7 and is_in_sight(tab, css(".ticks"))
  expect marks.all(it => it.width >= 2.0 and it.height >= 6.0)

  var tilts = List<Text>()
  for mark in marks {
    tab.point_at("Tilt of slide B", mark.x + mark.width / 2.0 - slider.x, slider.height / 2.0)
    tab.pointer_down()
    tab.pointer_up()
    tilts.extend(tab.texts(css(".tilter output")))
  }

  expect tilts == ["45° down", "30° down", "15° down", "level", "15° up", "30° up", "45° up"]
}

test "if every choice is wrong, he's shown the slide nearest to level for each" {
  tab = open_with(saved_for_slides(18))
  choose(tab, List.filled(4, :no_slide))
  open_mold(tab)
  expect tab.texts(css(".panel h2")) == ["4 choices are wrong"]
  be_shown(tab)
  expect tab.texts(css(".outcomes span")) == ["Shown", "Shown", "Shown", "Shown"]
  expect tab.texts(css(".choice")) == [
    "Slide to the left, level.",
    "Slide to the right, 15° up.",
    "Slide to the right, level.",
    "Slide to the left, 15° down.",
  ]
}

test "being shown an answer keeps a right slide, even one that's between the marks" {
  tab = open_with(saved_for_slides(1))
  choose(tab, [to_left(0), to_left(40)])
  open_mold(tab)
  expect tab.texts(css(".panel h2")) == ["1 choice is wrong"]
  be_shown(tab)
  expect tab.texts(css(".outcomes span")) == ["Shown", "Correct"]
  expect tab.texts(css(".choice")) == ["No slide.", "Slide to the left, 40° up."]
}

test "a row names each thing that's in a slide's way once, and the body too" {
  tab = open_with(`{"seed":1,"level":"side"}`)
  choose(tab, [to_right(-20), to_right(0)])
  open_mold(tab)
  expect tab.texts(css("li:first-child .blockers")) == ["In its way: Rib, the body."]
  tab.click("Try again")
  choose(tab, [to_right(-45)])
  open_mold(tab)
  expect tab.texts(css("li:first-child .blockers")) == ["In its way: the body."]
}

test "after a wrong direction he marks a part, and then slides take no marks on the first one" {
  tab = open_with(`{"seed":1,"level":"master"}`)
  offer(tab, 43)
  tab.click("Side actions, 0 of 3 stars")
  expect tab.is_visible("Tap every trapped face")
  open_mold(tab)
  tab.click("Next part")
  expect tab.is_visible(question) and is_first_part(tab)

  draft = tab.stored(:local, "draft")
  tap_first_part(tab, hook_traps + groove_traps + [(0.0, 65.0)])
  expect chosen(tab).is_empty() and tab.stored(:local, "draft") == draft

  // The faces are only drawn with the verdict.
  choose(tab, [:no_slide, to_right(0)])
  open_mold(tab)
  expect tab.count(css(".face")) == 23 and tab.count(css(".face.marked")) == 0
}
