# Will It Leave the Mold

A drill for apprentice mold makers. The page draws a plastic part in cross section, with arrows for
the way its mold opens, and you tap every face that neither half can release. Then the steel slides
apart, and catches wherever it's locked in.

    stet run --watch    # serves it at http://127.0.0.1:8080
    stet test           # runs the tests, some of them in Chromium
    stet test --scripts # also watches the steel move and tries high contrast, which need Python
    stet prove          # proves the claims
    stet release        # writes the site to site/dist

It has no server. It's written in Stet, whose pages are experimental, and has only been tried in
Chromium.

## Using it

- **Mark** a face by tapping near it, or Tab to the part and use the arrows and Space. A straightedge
  for sighting along the pull follows the mouse or the keyboard.
- **Open the mold** for the verdict, and then point at any face, or go to it with the keys, to see
  why it's trapped or free. That caption covers none of the part, on phones as small as 568 by 270 and
  320 by 568, and the drawing doesn't move as its words change.
- **A feature that you miss comes back** in new parts: turned, then shrunk, then tucked under a lip.
  You have to find it each time to move it on. Up to two come back on one part, and the one that has
  waited longest goes first. Marking a free face spoils the answer, but brings nothing back. Marking
  two keeps a feature from moving on.
- **Three stars** move you up a level, and you can choose any level at any time. Right marks earn them
  at the first three levels, a right first direction at the fourth, and right first slides at the fifth.
- **To practice one feature,** choose it in the logbook. Every part then has it as a trap, until you
  press "Stop". The logbook opens at its top, with the focus on its title, where Enter and Space change
  nothing.
- **The fourth level asks for a better direction.** Drag an arrow, or use the slider, in whole degrees.
  You can try again, but only your first answer counts, and the features that catch in it come back.
  While any feature is due to come back, these rounds take turns with marking.
- **The fifth, "Side actions", asks for slides.** Give each lettered undercut a slide to the left or
  the right, or say that no slide can free it. A slide starts level, even if you've only changed its
  side, and tilts up or down in whole degrees, as far as 45°. The slider has a mark every 15°, and
  if any slide works, one on a mark does. After a wrong answer you can try again, or be shown a right
  one, which keeps the choices that you had right. The slides that work are only given once the answer
  is right or shown.
- **In high contrast,** light or dark, earned stars are solid and the rest are hollow, as they always
  are. The sliders keep their marks, and the drawing keeps its own colors.
- Your progress is kept in the browser, and the logbook can erase it. Until you answer, a reload keeps
  the part, with your marks, your direction or your slides, and every tab shows the same ones. After your
  first answer, a reload goes on to the next part, even during a second try. Choosing another level
  deals a new part.
- If what's saved is damaged, or breaks the bounds on its counts, you're told, and start afresh. The
  next save, or "Start over", sets its text aside under the key "progress.unread". A tab that was open
  before the damage still has your progress, so it goes on with no notice. Counts stop at a billion.

## The rules

1. A face is trapped exactly when the part blocks it in both opening directions.
2. An edge that's partly trapped is split before you mark it.
3. Any direction that works is accepted.
4. Every outline is closed and never crosses itself.
5. A feature that's missed comes back turned, then shrunk, then tucked away.
6. The halves slide apart along the pull, and catch where the part is trapped.
7. A missed feature never moves on by an answer that marks two or more free faces, anywhere on the
   part. One is forgiven, though it costs the star. With more, a feature that would have moved on is
   held: it keeps its twist and its place in the queue, and counts as met but not as missed. Its row
   in the verdict says why.
8. A feature becomes due exactly when you leave one of its trapped faces unmarked, it catches in the
   first direction that you offer, or rule 13 says so. Each one that catches counts once as met and
   once as missed, and comes back as after a miss in marking. A trapped face that's put down to no
   feature brings nothing back, and a direction that works never counts against you. Every direction
   that catches has its features listed in the verdict, though only the first is recorded.
9. Steel slides along a wall that's exactly parallel to the pull, and may brush past a corner. So
   such a wall is trapped only if the steel beside it runs into the part both ways. Draft, shrinkage
   and flexing play no part.
10. If saved progress is damaged or breaks its bounds, the first part comes with a notice that you're
    starting afresh. It blocks nothing, and goes once new progress is saved. It never shows on a first
    visit, after "Start over", or for damaged marks alone. Nothing is repaired.
11. An undercut is a whole run of trapped faces that meet end to end. Every trapped face is in exactly
    one undercut, and no free face is in any.
12. A slide is accepted exactly when it frees the whole undercut, and "No slide" exactly when none of
    the 182 does. A slide goes one way, in a straight line, right out of the mold. It frees its
    undercut when the part blocks none of the steel beside those faces, however far off the obstacle
    is, and it may run along a wall or brush a corner, as in rule 9. Each slide is judged alone,
    against the part, and rule 20 keeps those that work out of each other's way.
13. Only your first answer about slides is recorded. Each feature that a face of a wrongly answered
    undercut is put down to counts once as met and once as missed, and comes back as after a wrong
    direction. A right choice changes no feature's record, so a feature whose undercuts you answer
    rightly never counts against you. While anything is due, an answer about slides or a direction is
    followed by a part to mark, even if you move from one of those levels to the other.
14. A part for slides opens straight up and down, has two to four undercuts, and is as easy to read as
    one to mark. If any slide frees an undercut, one at a multiple of 15° does, and none is denied a
    slide only by a clash too small to see. Over many parts, at least a fifth of the undercuts have no
    slide, a fifth take a level one, and a tenth need a tilt. Until you've answered one of these
    rounds, its part is the drill's very first.
15. The slides move first. A good one withdraws, and a bad one catches on what's in its way. Then the
    halves part, and catch only at the undercuts that weren't freed.
16. While you practice a feature, every part that you're dealt is one to mark, and has it as a trap,
    even at a level that doesn't usually have it. So you aren't told that a part may have no trap. The
    parts are as varied and as easy to read as ever, and your answers count as usual. Missed features
    still come back, beside the one that you practice. If that's one of them, it may be on the part
    only in its disguise.
17. Choosing any of the ten features deals a new part at your level, or at "On the slant" if you were
    past it. Another replaces it, and the same one only closes the logbook. "Stop" ends practice and
    deals a new part. Practice goes with you among the first three levels, and ends when you reach
    either of the last two, or start over. Starting or stopping it changes no count and no star. A
    reload keeps it, and every tab shows the same.
18. When you aren't practicing, saved progress deals the part that it did before there was practice,
    unless that part breaks rule 20.
19. A star at "Better direction" is only ever earned by a right first direction, and one at "Side
    actions" by right first slides. A part to mark there still counts in the logbook and in your run,
    and moves features on. While the level has stars left to earn, the verdict on right marks says how
    they're earned. Stars that are already saved stay.
20. On a part for slides, no two slides that work, for different undercuts, have paths that overlap
    inside the mold as it's drawn. A path is all that the undercut's faces sweep on the way out, and
    timing plays no part. **Paths may touch, or cross beyond the mold.** The mold is the rectangle of
    steel round the part before it opens, so in one with thicker walls they could still meet.

## What's proved

The proofs are about the functions that decide, and hold for every outline and every pull, whenever
the code returns. No proof covers the page that calls them and shows their answers. Parts lie on a
grid of whole numbers, so nothing in a verdict is rounded.

Each trapped face is *put down to* a feature: the one that it belongs to, or else the nearest that
shades it. A feature is *due* while it has to come back, and its *twist* is how it will: turned,
shrunk or tucked. The checks of *fairness* turn away parts that are hard to read.

Parts are grown by trial, and each is checked as it's grown. So what's said here of a grown part
holds because one that fails is thrown away. That growing finds a part at all is only tested.

- **Rule 1.** A face that's called trapped is blocked both ways at every point between its ends. One
  that's called free has no such point. Steel whose path cuts across an edge is always blocked, and
  steel whose path never meets the outline never is. [trap_rule.stet](site/src/trap_rule.stet) spells
  out what "blocked" means.
- **Rule 2.** Every point between an edge's corners is on a face. No face reaches past its edge or
  overlaps another, and an edge is only split where the way that it's blocked changes. The line that's
  worked out for a face has the face's own ends, to a millionth of a grid step.
- **Rule 3.** A direction is accepted exactly when it leaves no point of any edge trapped, corners
  aside. A part that's grown to ask for a better direction is trapped as given, and the whole degrees
  that free it are one unbroken spread on the dial.
- **Rule 4.** Each edge ends where the next begins, two edges share no point but the corner between
  neighbors, and the outline runs clockwise. That's checked on every outline as it's made, and it's
  proved that the check is enough and that nothing gets round it.
- **Rule 5,** a step at a time:
  - A part that's grown for marking has passed the checks of fairness, and each of its trapped faces
    is put down to one of its features.
  - Leaving a trapped face unmarked is a miss of that feature, and in marking nothing else is.
  - Recording a miss makes that feature due, and no other. Only an answer, or starting over, changes
    what's due.
  - A feature moves on by one twist exactly when you find it with the twist that's due, don't miss it
    on the same part, and mark at most one free face. It only stops being due once you've found it
    tucked away.
  - A part that's grown for marking brings back the feature that has waited longest, as a trap. It's
    listed as turned by 60° or more, shrunk or tucked, whichever is due. That its shape matches is only
    tested.
  - While anything is due, an answer about a direction or slides is followed by a part to mark.
- **Rule 7.** An answer that marks two free faces moves no feature on. Unless you miss it, a feature
  that came back keeps its place in the queue, and counts as met but not as missed. It's called held
  exactly when it's only the free marks that keep it from moving on.
- **Rule 8.** A direction counts as one miss of each feature that a trapped face is put down to, and
  of no other. A direction that works has no misses.
- **Rule 11.** Every trapped face is in exactly one undercut, and no free face is in any. Trapped
  faces that are next to each other in the list of faces are in the same one, including the last and
  the first.
- **Rule 12.** A slide is accepted exactly when no point between the ends of its undercut's faces is
  blocked that way, as in rule 1. So no path of an accepted slide cuts across an edge. "No slide" is
  accepted exactly when none of the 182 slides would be. An answer is right exactly when every undercut
  has a choice and each is accepted. The ranges of tilt that are worked out for you hold just the
  slides that work, and the choice that you're shown is a right one.
- **Rule 13.** An answer about slides counts as one miss of each feature that a face of a wrongly
  answered undercut is put down to, and of no other.
- **Part of rule 14.** A part that's grown for slides opens upright, has passed the checks of fairness,
  and has two to four undercuts. Each is freed at a multiple of 15°, or else every slide has a clash
  that measures at least 8 steps of the grid.
- **Rule 16.** While you practice a feature, every part that you're dealt is one to mark, has passed
  the checks of fairness, and has a trapped face that's put down to that feature. Missed features come
  back as under rule 5, except on the stock part that you'd get if growing gave up.
- **Rule 17.** Starting or stopping practice changes no count and no star. Starting it moves you to
  "On the slant" from either of the last two levels, and choosing the same feature changes nothing. An
  answer or a choice of level ends practice exactly when it leaves you at one of the last two. Saved
  progress that has practice there counts as damaged.
- **Part of rule 20.** On a part that's grown for slides, every pair of slides that work, for different
  undercuts, has passed the check for overlap. That the check measures their paths and the mold
  rightly is only tested.
- **Stars, and rule 19.** Marks are right exactly when the marked faces are the trapped ones. A right
  answer of the level's own kind earns a star there, until you have them all, and only the last star
  moves you up. At "Better direction" that's only a direction, and at "Side actions" only slides. No
  other answer changes a star, and nor does a choice of level or of practice.
- **Saved counts** stay within their bounds: none is negative, no more parts are right than were
  answered, no run is longer than the count of right ones, and no feature is missed more often than it
  was met. That's checked whenever progress is read, but stars aren't compared with answers.
  Recording an answer never panics.
- **A reload** never changes the pull on a part that you have to mark, or to free with slides.

## What's only tested

- **Rule 6,** and the shapes of the steel. On grown parts, the steel fills the mold, and each block
  has a clear way out. A page test finds where the halves end up, and
  [motion.py](test/motion.py) follows them all the way, on the first part.
- Turning degrees into a pull, which is exact at multiples of 45° and otherwise within 0.01°. Every
  whole degree is tried.
- **Rule 9:** that steel is treated as described above where its path only touches a corner or runs
  along a wall. Grown parts are also compared with two separate models, in
  [model.tests](site/src/model.tests).
- **Rule 10.** The tests find the notice as an alert, and measure it on a phone's screen. It hasn't
  been tried with a real screen reader.
- **Rule 15,** and what's drawn or named as being in a slide's way. motion.py follows a good slide and
  a bad one on the first part.
- That the list of faces runs round the outline, so that an undercut's faces meet end to end.
- Turning a slide's side and tilt into degrees, and that a clash is as wide as it's measured to be.
  Every slide on some grown parts is compared with a separate model.
- The shares in rule 14, and that all ten kinds of feature are used, on 400 parts. No part's undercuts
  all need the same thing, so always saying "No slide", or always giving a level one, earns no star.
- The check for overlap in rule 20, which is in floating point, and counts an overlap of under a
  millionth of a pixel as a touch. A separate model finds no crossing on those 400 parts, or on
  others at random. The first part has only one slide that works.
- That each level deals its own kind of round and of part, and takes three stars to pass. It's proved
  that a part grown for the first level has a trap, but not that the first level asks for such a part.
- That your first round of slides is on the first part, and that later ones aren't.
- That only your first direction, or your first slides, on a part are recorded, and each as the kind
  of answer that it is.
- That a good outline is accepted, and that running clockwise puts the plastic to the right of every
  edge. All outlines of five corners on a grid of 3 by 3 are tried for that.
- That a trapped face of the body is put down to the nearest feature that shades it.
- That a part's outline has the features that its list says: that each owns its edges, and faces,
  shrinks or lies under its lip as listed. And that a shrunk feature is drawn smaller than a full one
  on any other part.
- What the checks of fairness measure: no slivers, no walls that are nearly parallel to the pull, and
  no tips that are just in line with a wall. That the first part passes them is only tested too.
- That growing a part succeeds. It works by trial, and if every attempt failed you'd be given the
  first part again, or in practice a stock part that has your feature. Neither brings anything back.
  All ten stock parts are grown in a test.
- That parts for practice are varied, in their bodies, their pulls and the way that the feature faces.
- **Rule 18.** 120 parts, from all five levels, are compared with those that the page dealt before,
  and so are the 364 of those 400 parts for slides that already kept rule 20.
- That the marks on a tilt slider are where its thumb gives those angles, and that on the first part,
  too, a slide on a mark works if any does.
- **High contrast.** [contrast.py](test/contrast.py) reads the page's pixels with forced colors emulated
  in Chromium. It hasn't been tried in Windows itself.
- That the caption keeps clear of the part, on 19 sizes of screen, and that the logbook opens at its top.
- That the page never jams, whatever other tabs save, that a reload keeps your answer, and that the
  keyboard finds out all that a mouse does about a face.
- All that's drawn, said and saved, and that the page hands your marks, direction, slides and choice
  of practice to the rules. Page tests read the drawing back and answer it from the models.

## The code

It's all in site/src, with its tests, apart from the two scripts in test/.

| Files | What they do |
|-|-|
| geometry, outline, pull, trap_rule, shadows, faces | The first four rules, in exact arithmetic |
| undercuts, clashes, slides, solutions | Rules 11 and 12, in the same arithmetic |
| features, bodies, parts, grafting, fairness, grower, aiming, slide_grower, slide_paths | Growing parts |
| puzzle, survey, marking, slide_marking, standing, levels, progress, counts | Judging answers, and choosing what's next |
| drill, draft | The page's state, and the answer that's being made |
| vector, frame, steel, compass, callouts, obstacles | Geometry for the drawing |
| proofs/ | The steps of the longer proofs |
| app, and the rest | Views |

The page uses Stet's look, icons, dialog, list keys and data table. It leaves out extra/zoomable,
whose double click and drag would fight with marking a face and turning the dial. The browser's own
pinch zoom is left on while you mark. It leaves out widgets/shortcuts too, since its only keys belong
to the control that has the focus, and widgets/range_slider, since a tilt needs only one thumb. The
ten features to practice are plain buttons, since they're too few to need widgets/menus or a
combobox, which would hide their pictures.
