@import "stet/look";

@palette { color: #f2a93b; gray: cool }

:root {
  --plastic: #f2a93b;
  --pull: #e3f1ff;
  --marked: #35c8ff;
  --found: #2fe08d;
  --missed: #ff3d55;
  --false-alarm: #b79bff;
  --line: #8fc1ee2b;
}

dialog { --card: #132233; --background: #132233; --popover: #132233; background: #132233 }
.panel button:not(.primary) { background: #1b2d40 }

.app {
  display: grid;
  grid-template-rows: auto minmax(0, 1fr);
  height: 100dvh;
  background: #0b131c;
}

.app > header {
  display: flex;
  flex-wrap: wrap;
  align-items: center;
  gap: 0.25rem 1rem;
  padding: 0.6rem 1.25rem;
  border-bottom: 1px solid var(--line);
}

.app > header > button { margin-inline-start: auto }

h1 { margin: 0; font-size: 1.2rem; letter-spacing: -0.01em; white-space: nowrap }

.app > main {
  display: grid;
  grid-template: "stage caption" auto "stage panel" minmax(0, 1fr) / minmax(0, 1fr) 23rem;
  padding: 0;
}

/* The panel beside the drawing. */
.panel {
  grid-area: panel;
  display: flex;
  flex-direction: column;
  gap: 1rem;
  padding: 1.5rem 1.5rem 0;
  overflow-y: auto;
  border-left: 1px solid var(--line);
}

.panel :is(h2, h3, p, ul) { margin: 0 }
.panel h2 { font-size: 1.5rem; line-height: 1.2; letter-spacing: -0.015em }
.panel ul { padding: 0; list-style: none }
.brief { display: grid; gap: 0.5rem }
.brief.right h2 { color: var(--found) }
.brief p { color: var(--muted-foreground) }

.panel footer {
  position: sticky;
  bottom: 0;
  display: flex;
  gap: 0.5rem;
  margin-top: auto;
  padding: 0.75rem 0 1.25rem;
  background: #0b131c;
}

.panel footer button { min-height: 3rem; font-size: 1rem }
.panel footer .primary { flex: 1; font-weight: 600 }

.keys { font-size: 0.85rem; color: var(--muted-foreground) }
@media (hover: none) { .keys { display: none } }

.tally { display: grid; grid-template-columns: repeat(3, 1fr); gap: 0.75rem }
.tally li { padding-top: 0.4rem; border-top: 5px solid var(--ink); font-size: 0.85rem }
.tally strong { display: block; font-size: 1.5rem; line-height: 1.2 }
.tally .found { --ink: var(--found) }
.tally .missed { --ink: var(--missed) }
.tally .false_alarm { --ink: var(--false-alarm); border-top-style: dashed }

.outcomes li { padding: 0.5rem 0; border-top: 1px solid var(--line) }
.outcomes div { display: flex; justify-content: space-between; align-items: baseline; gap: 1rem }
.outcomes span { color: var(--found); white-space: nowrap }
.outcomes .missed span { color: #ff8593 }
.outcomes p { padding: 0.15rem 0 0 2.3rem; font-size: 0.85rem; color: var(--muted-foreground) }
.outcomes .held { color: var(--false-alarm) }

.swing { display: grid; grid-template-columns: auto 1fr auto; align-items: center; gap: 0.5rem }
.swing label { grid-area: 1 / 1 / 2 / 3 }
.swing output { grid-area: 1 / 2 / 2 / 4; justify-self: end; font-size: 1.25rem; font-weight: 600 }
.swing button { width: 2.75rem; height: 2.75rem; font-size: 1.2rem }

.eyebrow, .panel h3 {
  font-size: 0.75rem;
  font-weight: 600;
  letter-spacing: 0.08em;
  text-transform: uppercase;
  color: var(--muted-foreground);
}

.panel .eyebrow { display: flex; justify-content: space-between; margin-bottom: -0.6rem }
.streak { color: var(--plastic) }
.promotion, .afresh { padding: 0.6rem 0.8rem; border-radius: var(--radius); background: #f2a93b24; color: #ffd695 }

.coming-back li { display: flex; align-items: center; gap: 0.3rem; padding-top: 0.45rem }
.coming-back strong { flex: 1; font-weight: 500 }

.coming-back span {
  padding: 0.05rem 0.5rem;
  border: 1px solid var(--line);
  border-radius: 1rem;
  font-size: 0.75rem;
  color: var(--muted-foreground);
}

.coming-back [aria-current="step"] { border-color: var(--plastic); color: var(--plastic) }
.coming-back .done { border-color: transparent; color: var(--found); text-decoration: line-through }

.logbook { width: min(34rem, 100vw - 1rem) }
.logbook td { vertical-align: middle }
.logbook .stats { display: grid; grid-template-columns: repeat(3, 1fr) }

/* High contrast gives every border one color, but the tally's are the key to the drawing. */
@media (forced-colors: active) {
  .tally li { forced-color-adjust: none; color: CanvasText }
  .coming-back [aria-current="step"] { outline: 2px solid }
}

/* On a phone, the drawing and the main button stay in view, and the words between them scroll. */
@media (max-width: 52rem) {
  .app > header { column-gap: 0; padding: 0.25rem 0.5rem }
  .app > header > button { padding-inline: 0.5rem }
  h1 { padding-inline-start: 0.5rem; font-size: 1.05rem }
  .app > main { grid-template-columns: minmax(0, 1fr) 17rem }
  .panel { gap: 0.75rem; padding: 0.75rem 1rem 0 }
  .panel h2 { font-size: 1.2rem }
  .panel footer { padding: 0.5rem 0 }
}

@media (max-width: 52rem) and (orientation: portrait) {
  .app > main {
    --drawing: min(100vw, 54dvh);
    grid-template: "stage" var(--drawing) "caption" auto "panel" minmax(0, 1fr) / minmax(0, 1fr);
  }

  .app > main:has(.undercut) { --drawing: min(100vw, 48dvh) }
  .panel { border: 0 }
}
