.choices { display: grid; outline: none }

.how { color: var(--muted-foreground) }

.letter {
  display: grid;
  flex: none;
  place-items: center;
  width: 1.75rem;
  height: 1.75rem;
  border-radius: 50%;
  background: var(--marked);
  color: var(--backdrop);
  font-weight: 700;
}

.chooser {
  display: grid;
  grid-template-columns: auto minmax(0, 1fr);
  align-items: center;
  gap: 0.4rem 0.5rem;
  min-width: 0;
  margin: 0;
  padding: 0.5rem 0;
  border: 0;
  border-top: 1px solid var(--line);
  border-radius: 0;
}

.options { display: flex; gap: 0.25rem }
.options button { flex: none; min-height: 2.75rem; padding: 0 0.4rem; font-size: 0.8rem; line-height: 1.15 }
.options button:last-child { flex: 1; min-width: 0; white-space: normal }
.options button[aria-pressed="true"] { background: var(--marked); color: var(--backdrop) }

.tilter { grid-column: 1 / 3; display: flex; align-items: center; gap: 0.4rem }
.tilter button { flex: none; width: 2.75rem; height: 2.75rem; font-size: 1.2rem }
.tilter output { width: 4.4rem; text-align: end; font-weight: 600; white-space: nowrap }

.slider { position: relative; display: grid; flex: 1; min-width: 0 }
.slider input { width: 100%; min-width: 0; margin: 0 }

/* The marks hang below the thumb, whose middle stops half its width short of each end. */
.ticks {
  position: absolute;
  inset: calc(50% + 0.6rem) calc(0.5rem - 1px) auto;
  display: flex;
  justify-content: space-between;
  pointer-events: none;
}

/* They're borders, since high contrast takes backgrounds away. */
.ticks span { height: 0.4rem; border-left: 2px solid var(--pull) }
.ticks .level { height: 0.65rem }

/* Whatever is scrolled into view stops clear of the main button. */
.chooser, .chooser :is(button, input) { scroll-margin-bottom: 5rem }

.row-title { align-items: center; gap: 0.55rem }
.missed .letter { background: var(--pale-missed) }
.shown span { color: var(--muted-foreground) }
.solution { color: var(--foreground) }
.features { flex: 1; flex-wrap: wrap; justify-content: start; gap: 0 0.75rem }
