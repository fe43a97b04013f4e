// A round in which he frees undercuts with slides. After a wrong answer he can try again, or be
// shown.
import ./draft { Draft }
import ./drill
import ./obstacles { Obstacle, obstacles }
import ./slide_marking { grade_slides }
import ./slides { Choice }
import ./solutions { right_choice }
import ./undercuts { undercuts_of }
import ./vector { Vector }

// How much later the halves start if slides have to move first.
const time_for_slides = 750ms

pub live undercuts = undercuts_of(drill.surfaces)

// What he has chosen for each undercut.
pub live choices = drill.draft.choices

pub live report = grade_slides(drill.puzzle, drill.surfaces, @choices)

pub live is_ready = @choices.size == @undercuts.size
pub live has_slides = @choices.any((_, choice) => choice is :slide(_))

// For each undercut, what's in the way of a slide that doesn't withdraw.
pub live in_the_way: List<List<Obstacle>> = List.filled_by(@undercuts.size, position => {
  undercut = @undercuts[position]
  if not @report.wrong.has(undercut) { return [] }
  some(:slide(slide)) = @choices.get(position) else return []
  faces = undercut.among(drill.surfaces).map(it => it.line)
  obstacles(drill.puzzle.part.outline, faces, Vector.along(slide.pull(drill.puzzle), :forward))
})

pub fn choose(position: Size, choice: Choice) {
  var revised = copy @choices
  revised[position] = choice
  drill.revise(Draft { choices: revised })
}

pub fn open_mold() {
  delay = if @has_slides { time_for_slides } else { 0s }
  drill.open_mold(@report.is_perfect(), @report.outcomes, delay: delay)
}

// Opens the mold with his wrong choices put right.
pub fn show_answer() {
  wrong = copy @report.wrong
  drill.give_up()
  for position, undercut in @undercuts {
    if wrong.has(undercut) {
      choose(position, right_choice(drill.puzzle, drill.surfaces, undercut))
    }
  }

  open_mold()
}

// Whether this undercut's choice is one that he was shown, in place of his own.
pub fn was_corrected(position: Size) -> Bool {
  drill.abandoned is some(own) and own.choices.get(position) != @choices.get(position)
}
