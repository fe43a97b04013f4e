.paths { pointer-events: none; filter: drop-shadow(0 0 1.5px #000) }

.path { fill: none; stroke: var(--found); stroke-width: 3; stroke-linecap: round }
.path.blocked { stroke: #fff; stroke-width: 2.2 }
.path circle { fill: var(--missed); stroke-width: 1.5 }

/* It sits above the panel, with room for two lines, so that nothing moves as its words change. */
.caption {
  z-index: 1;
  grid-area: caption;
  display: grid;
  align-content: center;
  min-height: 2.6rem;
  margin: 0;
  padding: 0.2rem 0.7rem;
  border: solid var(--line);
  border-width: 0 0 1px 1px;
  background: color-mix(in srgb, var(--backdrop) 90%, transparent);
  font-size: 0.85rem;
  line-height: 1.2;
  text-align: center;
  pointer-events: none;
}

/* No part reaches the lowest tenth of the drawing, so the panel needn't give up that much. */
@media (max-width: 52rem) and (orientation: portrait) {
  .caption { align-self: end; margin-top: calc(var(--drawing) / -10); border-width: 1px 0 }
}

/* Only a stage this wide has a corner that's clear of any part, whatever its height. */
@media (min-width: 75rem) {
  .caption {
    grid-area: stage;
    place-self: end start;
    min-height: 0;
    max-width: 17rem;
    margin: 0.75rem;
    padding-block: 0.45rem;
    border-width: 1px;
    border-radius: var(--radius);
    font: inherit;
    text-align: start;
  }
}
