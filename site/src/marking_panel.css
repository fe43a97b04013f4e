.keys { font-size: 0.85rem; color: var(--muted-foreground) }
@media (hover: none) { .keys { display: none } }

.tally { display: grid; grid-template-columns: repeat(3, 1fr); gap: 0.75rem }
.tally li { padding-top: 0.4rem; border-top: 5px solid var(--ink); font-size: 0.85rem }
.tally strong { display: block; font-size: 1.5rem; line-height: 1.2 }
.tally .found { --ink: var(--found) }
.tally .missed { --ink: var(--missed) }
.tally .false_alarm { --ink: var(--false-alarm); border-top-style: dashed }

/* High contrast gives every border one color, but the tally's are the key to the drawing. */
@media (forced-colors: active) {
  .tally li { forced-color-adjust: none; color: CanvasText }
}

.held { color: var(--false-alarm) }
