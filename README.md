# Will It Leave the Mold

This is a drill for apprentice mold makers. It teaches you to see whether the two steel halves of a
mold can come away from a plastic part. It draws a part in cross section, takes your answer, and
then opens the mold to show where the steel catches. The traps that you miss come back in new parts.

- A **face** is one straight stretch of the part's outline.
- The **pull** is the line along which the mold opens. One half goes each way, as the arrows show.
- A face is **trapped** if neither half can take away the steel beside it.
- An **undercut** is a whole run of trapped faces that meet end to end.
- A **slide** is a separate piece of steel that leaves an undercut sideways, before the halves part.
- A **feature** is a shape on the part's plain body, such as a hook or a groove. There are ten
  kinds.

## Try it

You need Stet, and Node 22.15 or later. Start the page from this folder:

    stet run --watch

1. Open http://127.0.0.1:8080. On a first visit you get the first part, which is a slab with a hook
   at its top left. If you've been here before, choose "Start over" in the logbook, and then "Forget
   it all".
2. Click the three faces under the hook: its underside, the inside of its stem, and the short piece
   of floor that it overhangs.
3. Click the three faces of the groove in the slab's right side. The page says "6 faces marked".
4. Press "Open the mold". The top half catches in both places, and the verdict is "You found every
   trap", with "6 found", "0 missed" and "0 marked but free". You have earned your first star.

You can now point at any face to see why it's trapped or free. To do all this with a keyboard, Tab
to the part, go round it with the arrows, and mark with Space. A straightedge for sighting along the
pull follows the mouse or the keys.

The first three levels ask you to mark faces like this. "Better direction" asks for a pull that
frees the part, and "Side actions" asks for a slide for each undercut. At those two you can try
again after a wrong answer, or be shown a right one.

The page has no server. Stet's pages are experimental, and this one has only been tried in Chromium.

## The rules, and how each is checked

A proof covers every input to the functions that decide, whenever they return. **Nothing is proved
about the page itself.** What it draws, says and saves, and that it hands your answer to those
functions, is only tested, by reading the page back and comparing it with [separate
models](site/src/model.tests).

Parts are grown by trial, so what's proved of a grown part holds because it's checked on each one,
and one that fails is thrown away. That growing succeeds is only tested. If it gave up, you'd get
the first part, or in practice a stock part with your feature, and neither brings anything back.

### Judging an answer

Parts lie on a grid of whole numbers, so what's trapped is found without rounding. Turning degrees
into a direction on that grid is exact at multiples of 45°, and otherwise within 0.01°, which is
only tested.

1. **A face is trapped exactly when the part blocks it both ways along the pull,** and marks are
   right exactly when they're on the trapped faces. Steel may run along a wall that's exactly
   parallel to its path, and may brush past a corner. Draft, shrinkage and flexing play no part.

   This is proved for every point between a face's ends, with "blocked" as
   [trap_rule.stet](site/src/trap_rule.stet) defines it, and so is that a path which cuts across an
   edge is always blocked, and one that never meets the outline never is. That its definition treats
   those walls and corners rightly is only tested.

2. **An edge that's partly trapped is split into faces before you mark it.**

   It's proved that the faces cover each edge without overlapping, that an edge is only split where
   its blocking changes, and that a face's line has the face's own ends, to a millionth of a step.

3. **Any direction that works is accepted.** You give it in whole degrees, by dragging an arrow or
   with the slider.

   It's proved that a direction is accepted exactly when it leaves no point trapped, corners aside.

4. **A slide is accepted exactly when it frees its whole undercut, and "No slide" exactly when none
   does.** There are 182 slides: left or right, and tilted by whole degrees as far as 45° up or
   down. A slide goes straight out of the mold, so an obstacle counts however far off it is. Each is
   judged alone, against the part. A slide starts level, even if you've only changed its side.
   You're told which slides work once the answer is right or shown, and being shown keeps your right
   choices.

   The first sentence is proved. So is that an answer is right exactly when every undercut has a
   choice that's accepted, that every trapped face is in exactly one undercut and no free face is in
   any, that the ranges worked out for you hold just the slides that work, and that the choice that
   you're shown is right. That an undercut's faces meet end to end, the angle of each slide, and
   what's named as being in its way are only tested.

5. **Any slides move first, and then the halves part along the pull.** A good slide withdraws, and a
   bad one catches on what's in its way. The halves catch wherever a trap is left.

   This is only tested, as are the shapes of the steel. [motion.py](test/motion.py) follows the
   whole motion on the first part.

### The parts that you're dealt

6. **Every outline is closed and never crosses itself.**

   That's checked as each outline is made, and it's proved that the check is enough and that nothing
   gets round it. That good outlines pass, and which side the plastic is on, are only tested.

7. **A part to mark, or for slides, can be judged by eye.** It has no slivers, no wall that's nearly
   parallel to the pull, and no tip that's just in line with a wall. Each trapped face is *put down
   to* a feature: the one that it belongs to, or else the nearest that shades it. Past the first
   level, a part to mark may have no trap at all.

   It's proved that a grown part has passed these checks, and has a feature for each trapped face,
   and that one grown for the first level has a trap. What the checks measure, that the first part
   passes them, and finding the nearest feature are only tested.

8. **A part for a better direction is trapped as it's given,** and the whole degrees that free it
   are one unbroken spread.

   This is proved of every grown part.

9. **A part for slides opens straight up and down, and has two to four undercuts.** If any slide
   frees an undercut, one at a multiple of 15° does, where the slider has its marks. If none does,
   every slide clashes by at least 8 steps of the grid. The undercuts never all need the same thing.
   Over many parts, at least a fifth have no slide, a fifth take a level one, and a tenth need a
   tilt. Until you've answered one of these rounds, its part is the drill's first.

   The first three sentences are proved of every grown part. Measuring a clash, the slider's marks
   and the rest are only tested, with the shares counted on 400 parts.

10. **On a part for slides, no two slides that work, for different undercuts, have paths that
    overlap inside the mold,** even by a sliver. A path is all that the undercut's faces sweep on
    the way out, whatever the timing. Paths may touch, or cross beyond the rectangle of steel that's
    drawn, so in a mold with thicker walls they could still meet.

    It's proved that every such pair on a grown part has been checked. The check itself is only
    tested. It's in floating point, and takes an overlap of under a millionth of a pixel for a
    touch.

### What your answers lead to

11. **A feature that you miss becomes *due* to come back.** Only your first answer to a part counts.
    You miss a feature exactly when a trapped face that's put down to it is left unmarked, catches
    in your direction, or is in an undercut that you answer wrongly. It then counts once as met and
    once as missed. Marking a free face brings nothing back, and nor does a face that's put down to
    no feature. A right direction or a right choice of slide changes no feature's record. The
    verdict on any direction lists the features that caught.

    It's proved which features are missed, and that recording a miss makes that one due and no
    other. Nothing but an answer, or starting over, changes what's due. That only the first answer
    is recorded, and as the kind of answer that it is, is only tested.

12. **A due feature comes back turned, then shrunk, then tucked under a lip.** It moves on one step
    exactly when you find it in the disguise that's due, miss no other of its kind on that part, and
    mark at most one free face. If only the free marks stop it, it keeps its disguise and its place
    in the queue, counts as met but not as missed, and its row in the verdict says why. Up to two
    come back on a part, and the one that has waited longest goes first. While anything is due, an
    answer about a direction or slides is followed by a part to mark, even if you change between
    those levels.

    This is proved, down to a grown part listing the feature as a trap that's turned by 60° or more,
    shrunk or tucked. That its shape matches that list, and the part to mark after a change of
    level, are only tested.

13. **Three stars move you up a level,** and you can choose any level at any time, which deals a new
    part. Only a right answer of the level's own kind earns a star there. So right marks earn none
    at the last two levels, though they count in the logbook and in your run, and move features on.
    While such a level has stars left, the verdict on right marks says how to earn them.

    It's proved which answers earn a star, that only the last star moves you up, and that no other
    answer, and no choice of level or practice, changes a star. That each level deals its own kind
    of round and of part, and takes three stars, is only tested.

14. **While you practice a feature, every part is one to mark, and has it as a trap,** even at a
    level that doesn't usually have it. So you aren't told that a part may have none. Your answers
    count as usual, and due features still come back. If yours is one of them, it may only be there
    in disguise. Choosing a feature in the logbook deals a new part, at "On the slant" if you were
    past it, but choosing the same one again only closes the logbook. "Stop" ends practice and deals
    a new part. It goes with you among the first three levels, and ends when you reach one of the
    last two, or start over. Starting or stopping changes no count and no star.

    It's proved what such a part has, and what starting, stopping, an answer and a change of level
    do to your progress. The controls, and that the parts are as varied as ever, are only tested.

### Saving, and the screen

15. **Your progress is kept in the browser,** and the logbook can erase it. Until you answer, a
    reload keeps the part and your answer so far, and every tab shows the same ones, and the same
    practice. After your first answer, a reload goes on to the next part, even during a second try.

    It's proved that a saved answer can't change the pull on a part to mark or for slides. The rest
    is only tested, as is that the page never jams, whatever other tabs save. Tests also pin the
    parts that several hundred saves deal.

16. **If saved progress is damaged or breaks its bounds, you start afresh.** Nothing is repaired. No
    count may be negative or over a billion, where counts stop. You can't have more right than
    answered, a run longer than the number right, a feature missed more often than met, or practice
    at the last two levels. Stars aren't compared with answers. A notice tells you, blocks nothing,
    and goes once new progress is saved. It never shows on a first visit, after "Start over", for
    damaged marks alone, or in a tab that still has your progress. The next save, or "Start over",
    sets the old text aside under the key "progress.unread".

    The bounds are checked whenever progress is read. It's proved that every change keeps to them,
    and that recording an answer never panics. The notice is only tested, and not with a real screen
    reader.

17. **The page works on phones as small as 568 by 270 and 320 by 568, and in high contrast.** The
    keyboard finds out all that a mouse does about a face. The caption that explains a face covers
    none of the part, and the drawing keeps still as its words change. The logbook opens at its top,
    with the focus on its title, where Enter and Space change nothing. In high contrast, light or
    dark, earned stars are still solid and the rest hollow, the sliders keep their marks, and the
    drawing keeps its colors.

    This is only tested. [contrast.py](test/contrast.py) emulates high contrast in Chromium, and it
    hasn't been tried in Windows itself.

## Working on it

    stet test           # runs the tests, some of them in Chromium
    stet test --scripts # also runs the scripts in test/, which need Python
    stet prove          # proves the claims
    stet release        # writes the site to site/dist

The code is in site/src, where each view has its style sheet beside it. To follow one kind of round,
start at rounds.stet, and then read its row here.

| Round | Its state | Its drawing | Its panel | Grading | Growing its parts |
|-|-|-|-|-|-|
| Marking | marking_round | marking_layer | marking_panel | marking | grower |
| A direction | aiming_round | aiming_layer | aiming_panel | aiming_marking | aiming |
| Slides | slide_round | slide_layer | slide_panel | slide_marking | slide_grower |
| What they share | drill, draft | stage | panel | survey | grafting, fairness |

| Other files | What they do |
|-|-|
| geometry, outline, pull, shadows, faces | They find the trapped faces, in exact arithmetic. |
| undercuts, clashes, slides, solutions | They judge slides in the same way. |
| features, bodies, parts, puzzle, slide_paths | They make up a part, and check it for crossing slides. |
| progress, standing, levels, counts, saves, dealer | They keep your record, and deal the next part from it. |
| vector, frame, mold_box, steel, compass, callouts, obstacles | They measure things for the drawing. |
| proofs/ | It has the steps of the longer proofs. |
| helpers.tests, shapes.tests | They have the steps and the parts that tests share. |

The spec functions, trap_rule.stet, model.tests and the numbers that claims spell out are there to
check the code. Keep them separate from it, however alike they look.

The page uses Stet's look, icons, dialog, list keys and data table. It leaves out extra/zoomable,
whose double click and drag would fight with marking a face and turning the dial. The browser's own
pinch zoom is left on while you mark. It leaves out widgets/shortcuts too, since its only keys
belong to the control that has the focus, and widgets/range_slider, since a tilt needs only one
thumb. The ten features to practice are plain buttons, since they're too few to need widgets/menus
or a combobox, which would hide their pictures.
