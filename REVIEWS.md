# Reviews

## 2027-01-09, at 55943a6

**No bug found.**

### What I tried

The built page was driven in Chromium, and its drawing was judged by a model written for this review.

- **Verdicts.** Every face of 900 parts to mark (most of them in practice, with features due), the
  spread of directions on 600 parts, and all 182 slides for each undercut of 400 parts. The model
  always agreed, and whenever a slide worked, one on a mark did.
- **Practice.** Each feature, beside each due kind and twist, at each of the three levels: 10,800
  parts, and growing never gave up. Also practice through three promotions, by keys alone, and by
  touch on 40 parts at 320 wide.
- **Old saves.** 1,000 random ones deal the same part as the build from before practice. The slowest
  deal took 0.3 s.
- **Doing things twice, or at a bad moment.** Double clicks and taps, a held Enter, "Stop" while the
  mold opens, a drag that ends off the dial, two tabs, a reload, and coming back to a page after
  another tab has gone on.
- **Storage** that's full, blocked, cut short or edited, with huge and negative seeds, and with counts
  at their limit.

### For the owner to decide

I saw each of these, and each may be intended. To repeat one, save its JSON under the key "progress".

1. **"Better direction" can be passed without ever finding one.** From `{"seed":1,"level":"master"}`,
   offer 1° left each time, and mark the parts in between rightly. Those earn the level's stars, so
   after three wrong directions and no right one, he's moved up to "Side actions".
2. **Slides that would collide are taught as right** (rule 12 names this gap). With
   `{"seed":103,"level":"side","has_answered_slides":true}`, B takes only left at 45° up, and C only
   left at 45° down. They're drawn passing through each other, and that answer earns the star. On 6 of
   400 parts, the answer that "Show me" gives has slides whose paths cross beside the part.
3. **A reload during a second try loses the part.** From the save in 1, offer 1° left, press
   "Try again", turn the dial and reload. He gets the next part, and can no longer be shown the answer.
   README.md says that a reload keeps the part, which is only so until his first answer.
4. **A second Enter on "Logbook" throws away his marks.** While the logbook lists no trap, it opens
   with the focus on "Snap hook". So pressing Enter twice starts practice, and deals a new part.
5. **A wrong direction may name no feature** (rule 8 names this gap). With
   `{"seed":35,"level":"master"}`, offer 44° left. He's told to "look for the feature that allows the
   least choice", but only the body catches, and nothing is listed or comes back. That was 1 of
   102,047 wrong directions.
6. **One bad field costs all his progress** (rule 10), as with `{"seed":1,"practice":"x"}`. He's told,
   and the text is set aside, but the page has no way to bring it back.
