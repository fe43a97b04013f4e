@import "stet/look";

@palette { color: #f2a93b; gray: cool }

:root {
  --plastic: #f2a93b;
  --pull: #7cc4ff;
  --marked: #ff4fa3;
  --line: #8fc1ee2b;
}

.app {
  display: grid;
  grid-template-rows: auto minmax(0, 1fr);
  height: 100dvh;
  background: #0b131c;
}

.app > header {
  display: flex;
  align-items: center;
  gap: 0.5rem 1.5rem;
  padding: 0.6rem 1.25rem;
  border-bottom: 1px solid var(--line);
}

h1 { margin: 0; font-size: 1.2rem; letter-spacing: -0.01em; white-space: nowrap }

.app > main { display: grid; grid-template-columns: minmax(0, 1fr) 23rem; padding: 0 }

@media (max-width: 52rem) {
  .app { height: auto; min-height: 100dvh }
  .app > main { grid-template: min(100vw, 62dvh) 1fr / minmax(0, 1fr) }
}
