.primer { display: grid; grid-template-columns: 1fr 1fr; gap: 0.75rem }

figure { margin: 0 }
figcaption { margin-top: 0.35rem; font-size: 0.85rem; color: var(--muted-foreground) }
strong { color: var(--foreground) }

svg { display: block; width: 100%; max-height: 7.5rem; border-radius: var(--radius); background: var(--sheet) }
polygon { fill: var(--plastic) }
circle { fill: var(--missed); stroke: #fff }
path { fill: none; stroke: #fff; stroke-width: 1.6; stroke-linecap: round }
.example { stroke-width: 4 }
.free { stroke: var(--found); stroke-width: 2.4 }
