.practice-picker h3 { margin: 0; font-size: 1rem }
.practice-picker p { margin: 0.15rem 0 0.6rem; font-size: 0.85rem; color: var(--muted-foreground) }

.kinds { display: grid; grid-template-columns: repeat(auto-fill, minmax(7rem, 1fr)); gap: 0.4rem }

.kinds button {
  justify-content: start;
  gap: 0;
  min-height: 2.75rem;
  padding: 0 0.35rem;
  background: var(--control);
  font-size: 0.8rem;
}

.kinds button:hover { background: #27405a }
.kinds button[aria-pressed="true"] { background: #323534; color: var(--notice); box-shadow: inset 0 0 0 1px var(--plastic) }

/* It's tucked in close, so that on a phone the question or the verdict is still in sight below it. */
.practicing { display: flex; align-items: center; justify-content: space-between; gap: 0.5rem; margin-block: -0.5rem -0.75rem }
.practicing p { display: flex; align-items: center; line-height: 1.2; color: var(--notice); font-weight: 600 }
.practicing button { flex: none; min-height: 2.75rem }
