# Will It Leave the Mold

A drill for apprentice mold makers. The page draws a plastic part in cross section, with arrows for
the way its mold opens, and you tap every face that neither half can release. Then the steel slides
apart, and catches wherever it's locked in.

    stet run --watch    # serves it at http://127.0.0.1:8080
    stet test           # runs the tests, some of them in Chromium
    stet prove          # proves the claims
    stet release        # writes the site to site/dist

It has no server. It's written in Stet, whose pages are experimental, and has only been tried in
Chromium.

## Using it

- **Mark** a face by tapping near it, or Tab to the part and use the arrows and Space. A mouse
  carries a straightedge for sighting along the pull.
- **Open the mold** for the verdict, and then point at any face to see why it's trapped or free.
- **A feature that you miss comes back** in new parts: turned, then shrunk, then tucked under a lip.
  You have to find it each time to move it on. Up to two come back on one part, and the one that has
  waited longest goes first. Marking a free face spoils the answer, but brings nothing back.
- **Three right answers** move you up a level, and you can choose any level at any time.
- **The last level asks for a better direction.** Drag an arrow, or use the slider, in whole degrees.
  You can try again, but only your first answer counts. While any feature is due to come back, these
  rounds take turns with marking.
- Your progress is kept in the browser, and the logbook can erase it. A reload keeps the part, but not
  your marks on it.

## The rules

1. A face is trapped exactly when the part blocks it in both opening directions.
2. An edge that's partly trapped is split before you mark it.
3. Any direction that works is accepted.
4. Every outline is closed and never crosses itself.

The brief doesn't say what happens to a wall that's exactly parallel to the pull. Here, steel may
slide along a wall or brush past a corner, so such a wall is trapped only if the steel beside it
runs into the part both ways. Draft, shrinkage and flexing play no part.

## What's proved

Parts lie on a grid of whole numbers, so nothing in a verdict is rounded. The first rule is written
out a point at a time in [trap_rule.stet](site/src/trap_rule.stet). These hold for every outline and
every pull, whenever the code returns.

- **Rules 1 and 2.** A face that's called trapped is blocked both ways at every point between its
  ends, and one that's called free is at none. Every point between an edge's corners is on a face.
- **Rule 3.** A direction is accepted exactly when no such point is trapped. A part that asks for a
  better direction has one on the dial, and is trapped as given. That's checked on each part as it's
  grown.
- **Rule 4.** Each edge ends where the next begins, and two edges share no point but the corner
  between neighbors. That's checked on every outline as it's made, and it's proved that the check is
  enough and that nothing gets round it.
- An answer is perfect exactly when the marked faces are the trapped ones.
- A kind of feature that's recorded as missed becomes due to come back, and stays due until it's found
  tucked away. No other kind becomes due.

## What's only tested

- Turning degrees into a pull, which is exact at multiples of 45° and otherwise within 0.01°.
- The arithmetic for "across the pull", which the rule and the code share. Grown parts are compared
  with two separate models, in [model.tests](site/src/model.tests).
- Which feature a trapped face is put down to, and that it really comes back as a trap, with its twist.
- That parts to be marked are fair to the eye: no slivers, no walls that are nearly parallel to the
  pull, and no tips that are just in line with a wall.
- That growing a part succeeds. It works by trial, and if every attempt failed you'd be given the
  first part again.
- All that's drawn, said and saved, including the shapes of the steel. Page tests read the drawing
  back and answer it from the models. The motion of the halves has only been looked at.

## The code

It's all in site/src.

| Files | What they do |
|-|-|
| geometry, outline, pull, trap_rule, shadows, faces, proofs/ | The four rules, in exact arithmetic |
| features, bodies, parts, grafting, fairness, grower, aiming | Growing parts |
| puzzle, survey, marking, standing, levels, progress | Judging answers, and choosing what's next |
| drill | The page's state |
| vector, frame, steel, compass | Geometry for the drawing |
| app, and the rest | Views |

The page uses Stet's look, icons, dialog, list keys and data table. It leaves out extra/zoomable,
whose double click and drag would fight with marking a face and turning the dial. The browser's own
pinch zoom is left on while you mark. It leaves out widgets/shortcuts too, since its only keys belong
to the control that has the focus.
