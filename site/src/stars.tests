// What earns a star at the last two levels, where some of the parts are only to mark.
import test_tabs { css }
import ./helpers {
  be_shown, choose, coming_back, counts, level, mark_rightly, offer, open_mold, open_with,
  right_choices, working_directions,
}

with test_tabs

const earned_by_direction = "Stars here are earned by a direction that's right the first time."
const earned_by_slides = "Stars here are earned by slides that are right the first time."

test "three wrong directions earn no star, however well he marks the parts between them" {
  set_time_limit(120s)
  tab = open_with(`{"seed":1,"level":"master"}`)
  for _ in 0..3 {
    offer(tab, -1)
    be_shown(tab)
    tab.click("Next part")
    mark_rightly(tab)
    expect level(tab) == "Better direction, 0 of 3 stars" and tab.is_visible(earned_by_direction)
    tab.click("Next part")
  }

  expect counts(tab) == ["6", "3", "1"] and tab.is_visible("Find a better direction")
  offer(tab, working_directions(tab)[1])
  expect level(tab) == "Better direction, 1 of 3 stars" and not tab.is_visible(earned_by_direction)
}

test "neither a second try nor the marks after it earn the last star for directions" {
  tab = open_with(`{"seed":1,"level":"master","answered":2,"right":2,"stars":[["master",2]]}`)
  offer(tab, -1)
  tab.click("Try again")
  offer(tab, 35)
  expect tab.is_visible("It leaves the mold")
  tab.click("Next part")
  mark_rightly(tab)
  expect level(tab) == "Better direction, 2 of 3 stars" and tab.count(css(".promotion")) == 0
}

test "right marks at \"Side actions\" count and move a feature on, but only slides earn a star" {
  set_time_limit(120s)
  tab = open_with(`{"seed":1,"level":"side"}`)
  choose(tab, [:no_slide, :no_slide])
  open_mold(tab)
  be_shown(tab)
  tab.click("Next part")
  mark_rightly(tab)
  expect coming_back(tab) == ["Groove", "shrunk"] and counts(tab) == ["2", "1", "1"]
  expect level(tab) == "Side actions, 0 of 3 stars" and tab.is_visible(earned_by_slides)

  tab.click("Next part")
  choose(tab, right_choices(tab))
  open_mold(tab)
  expect level(tab) == "Side actions, 1 of 3 stars" and tab.is_visible("2 right in a row")
}

test "the part that stands in for a direction is one to mark, and earns no star" {
  tab = open_with(`{"level":"master"}`)
  mark_rightly(tab)
  expect level(tab) == "Better direction, 0 of 3 stars" and tab.is_visible(earned_by_direction)
}

test "he's only told how stars are earned when right marks earn none, and some are left" {
  for (name, stars, is_right, is_told) in [
    ("master", 2, true, true), ("master", 3, true, false), ("master", 2, false, false),
    ("side", 2, true, true), ("side", 3, true, false), ("slanted", 2, true, false),
  ] {
    saved = """
      \{"seed":1,"level":"{name}","stars":[["{name}",{stars}]],"has_just_aimed":true,
      "standings":[\{"kind":"hook","due":"turned"}]}
      """
    tab = open_with(saved, browser: "{name} {stars} {is_right}")
    if is_right { mark_rightly(tab) } else { open_mold(tab) }
    expect tab.has_text(css("#brief"), "Stars here are earned") == is_told
    tab.close()
  }
}
