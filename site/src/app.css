.app {
  display: grid;
  grid-template-rows: auto minmax(0, 1fr);
  height: 100dvh;
  background: var(--backdrop);
}

.app > header {
  display: flex;
  flex-wrap: wrap;
  align-items: center;
  gap: 0.25rem 1rem;
  padding: 0.6rem 1.25rem;
  border-bottom: 1px solid var(--line);
}

.app > header > button { margin-inline-start: auto }

h1 { margin: 0; font-size: 1.2rem; letter-spacing: -0.01em; white-space: nowrap }

.app > main {
  display: grid;
  grid-template: "stage caption" auto "stage panel" minmax(0, 1fr) / minmax(0, 1fr) 23rem;
  padding: 0;
}

/* On a phone, the drawing and the main button stay in view, and the words between them scroll. */
@media (max-width: 52rem) {
  .app > header { column-gap: 0; padding: 0.25rem 0.5rem }
  .app > header > button { padding-inline: 0.5rem }
  h1 { padding-inline-start: 0.5rem; font-size: 1.05rem }
  .app > main { grid-template-columns: minmax(0, 1fr) 17rem }
}

@media (max-width: 52rem) and (orientation: portrait) {
  .app > main {
    --drawing: min(100vw, 54dvh);
    grid-template: "stage" var(--drawing) "caption" auto "panel" minmax(0, 1fr) / minmax(0, 1fr);
  }

  .app > main:has(:global(.undercut)) { --drawing: min(100vw, 48dvh) }
}
