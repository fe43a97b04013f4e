.paths { pointer-events: none; filter: drop-shadow(0 0 1.5px #000) }

.path { fill: none; stroke: var(--found); stroke-width: 3; stroke-linecap: round }
.path.blocked { stroke: #fff; stroke-width: 2.2 }
.path circle { fill: var(--missed); stroke-width: 1.5 }

.caption {
  position: absolute;
  inset: auto auto 0.75rem 0.75rem;
  max-width: min(17rem, 44%);
  margin: 0;
  padding: 0.45rem 0.7rem;
  border: 1px solid var(--line);
  border-radius: var(--radius);
  background: #0b131ce6;
  pointer-events: none;
}

@media (max-width: 52rem) {
  .caption { inset: auto 0 0; max-width: none; border-width: 1px 0; border-radius: 0; font-size: 0.85rem; text-align: center }
}
