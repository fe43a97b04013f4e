# Reviews

## 2027-01-09, at 55943a6

**No bug found.**

### What I tried

The built page was driven in Chromium, and its drawing was judged by a model written for this review.

- **Verdicts.** Every face of 900 parts to mark (most of them in practice, with features due), the
  spread of directions on 600 parts, and all 182 slides for each undercut of 400 parts. The model
  always agreed, and whenever a slide worked, one on a mark did.
- **Practice.** Each feature, beside each due kind and twist, at each of the three levels: 10,800
  parts, and growing never gave up. Also practice through three promotions, by keys alone, and by
  touch on 40 parts at 320 wide.
- **Old saves.** 1,000 random ones deal the same part as the build from before practice. The slowest
  deal took 0.3 s.
- **Doing things twice, or at a bad moment.** Double clicks and taps, a held Enter, "Stop" while the
  mold opens, a drag that ends off the dial, two tabs, a reload, and coming back to a page after
  another tab has gone on.
- **Storage** that's full, blocked, cut short or edited, with huge and negative seeds, and with counts
  at their limit.

### For the owner to decide

I saw each of these, and each may be intended. To repeat one, save its JSON under the key "progress".

1. **"Better direction" can be passed without ever finding one.** From `{"seed":1,"level":"master"}`,
   offer 1° left each time, and mark the parts in between rightly. Those earn the level's stars, so
   after three wrong directions and no right one, he's moved up to "Side actions".
2. **Slides that would collide are taught as right** (rule 12 names this gap). With
   `{"seed":103,"level":"side","has_answered_slides":true}`, B takes only left at 45° up, and C only
   left at 45° down. They're drawn passing through each other, and that answer earns the star. On 6 of
   400 parts, the answer that "Show me" gives has slides whose paths cross beside the part.
3. **A reload during a second try loses the part.** From the save in 1, offer 1° left, press
   "Try again", turn the dial and reload. He gets the next part, and can no longer be shown the answer.
   README.md says that a reload keeps the part, which is only so until his first answer.
4. **A second Enter on "Logbook" throws away his marks.** While the logbook lists no trap, it opens
   with the focus on "Snap hook". So pressing Enter twice starts practice, and deals a new part.
5. **A wrong direction may name no feature** (rule 8 names this gap). With
   `{"seed":35,"level":"master"}`, offer 44° left. He's told to "look for the feature that allows the
   least choice", but only the body catches, and nothing is listed or comes back. That was 1 of
   102,047 wrong directions.
6. **One bad field costs all his progress** (rule 10), as with `{"seed":1,"practice":"x"}`. He's told,
   and the text is set aside, but the page has no way to bring it back.

## 2027-01-09, second review, at 5d7c1ac

**One small bug, in how the page looks in high contrast.** I found no wrong verdict and no lost data.

### The bug

**In high contrast, stars that he hasn't earned look earned, and the tilt sliders have no marks.** I saw
it in Chromium with `forced-colors: active` emulated, which is what Windows' contrast themes turn on,
in both light and dark.

- **Input.** Save `{"seed":1,"level":"side","stars":[["straight",3],["side",1]]}` under the key
  "progress", open the page, and give B a slide to the right.
- **The right answer.** "Straight pull" shows three stars and the next three levels show none, since
  he has earned none there. B's slider has seven marks, as README.md and the ticket's case 7 say.
- **What it did.** All four of those levels show the same three solid stars, as they do on a first
  visit. Only the level that he's on shows its true count. The slider has no marks at all, just above
  the words "The tilt sliders have a mark every 15°".

### What I tried

I looked where the first review didn't, on the built page in Chromium, with models written for this one.

- **What's drawn and said after a verdict,** on 600 parts of each kind of round, with about 2,900
  directions offered, many of them a degree short of working. Each face's caption and traced paths
  were right, the steel filled the mold and could leave, and no good slide passed through plastic.
  Every letter was on the stage, and every wrong slide had something named in its way.
- **One sitting of 1,500 rounds,** with mistakes, second tries, practice and changes of level. After
  each, the stars, the logbook and "Coming back" matched the model's. Memory leveled off.
- **Rounding of the pull.** At no whole degree does it change which way an edge faces, for any slope
  that a part for a direction can have. So it never refuses a direction that works.
- **Upgrading.** 150 saves, made by playing three earlier builds, kept their count of parts, their
  stars and what's due. `stet release` passes.
- **Screens and hands.** Short and sideways phones, pinch zoom, a light theme, sorting a full logbook,
  quick presses of "+", and a double tap on a dialog as it closes.

### For the owner to decide

The first review's six points are still open. I saw these too.

1. **A direction can be wrong by a clash that nobody could see.** With `{"seed":2079,"level":"master"}`,
   33° left works. At 32° left, the barbs catch by about a hundredth of a pixel, so he loses the star
   and they come back. That follows rule 1, but the other rounds turn away parts that hang on a hair.
2. **On a phone held sideways, the caption hides traps that he missed.** With
   `{"seed":10,"level":"slanted"}` at 844 by 340, open the mold and point at a face. The caption covered
   a whole trapped face on 23 of 200 parts, and on 46 at 568 by 270. Held upright, it never did.
3. **On a phone, the logbook opens past its title and his totals,** once he has met six features (at 390
   by 664). With all ten, practice and "Close" are more than a screen further down.
4. **The slider for a direction can have the focus while it's hidden** behind "Open the mold", after
   "Next part" at 390 by 664 or 844 by 340. He has to scroll to see the angle.
5. **Zooming the browser far in shrinks the part.** At 320 by 256, which is 400% of 1280 by 1024, the
   drawing is 48 pixels wide, and the caption then covers it.
