.panel {
  grid-area: panel;
  display: flex;
  flex-direction: column;
  gap: 1rem;
  padding: 1.5rem 1.5rem 0;
  overflow-y: auto;
  border-left: 1px solid var(--line);
}

/* These reach whatever a round puts in the panel. `:where` lets a round color its own buttons. */
.panel :global(:is(h2, h3, p, ul)) { margin: 0 }
.panel :global(h2) { font-size: 1.5rem; line-height: 1.2; letter-spacing: -0.015em }
.panel :global(ul) { padding: 0; list-style: none }
.panel :global(button:where(:not(.primary))) { background: var(--control) }

.brief { display: grid; gap: 0.5rem }
.brief.right :global(h2) { color: var(--found) }
.brief :global(p) { color: var(--muted-foreground) }

.panel footer {
  position: sticky;
  bottom: 0;
  display: flex;
  gap: 0.5rem;
  margin-top: auto;
  padding: 0.75rem 0 1.25rem;
  background: var(--backdrop);
}

.panel footer :global(button) { min-height: 3rem; font-size: 1rem }
.panel footer .primary { flex: 1; font-weight: 600 }

.eyebrow, .panel :global(h3) {
  font-size: 0.75rem;
  font-weight: 600;
  letter-spacing: 0.08em;
  text-transform: uppercase;
  color: var(--muted-foreground);
}

.panel .eyebrow { display: flex; justify-content: space-between; margin-bottom: -0.6rem }
.streak { color: var(--plastic) }
.promotion, .afresh { padding: 0.6rem 0.8rem; border-radius: var(--radius); background: #f2a93b24; color: var(--notice) }

.coming-back li { display: flex; align-items: center; gap: 0.3rem; padding-top: 0.45rem }
.coming-back strong { flex: 1; font-weight: 500 }

.coming-back span {
  padding: 0.05rem 0.5rem;
  border: 1px solid var(--line);
  border-radius: 1rem;
  font-size: 0.75rem;
  color: var(--muted-foreground);
}

.coming-back [aria-current="step"] { border-color: var(--plastic); color: var(--plastic) }
.coming-back .done { border-color: transparent; color: var(--found); text-decoration: line-through }

@media (forced-colors: active) {
  .coming-back [aria-current="step"] { outline: 2px solid }
}

@media (max-width: 52rem) {
  .panel { gap: 0.75rem; padding: 0.75rem 1rem 0 }
  .panel :global(h2) { font-size: 1.2rem }
  .panel footer { padding: 0.5rem 0 }
}

@media (max-width: 52rem) and (orientation: portrait) {
  .panel { border: 0 }
}
