.levels { display: flex; gap: 0.25rem; margin-inline: auto }

button {
  display: flex;
  gap: 0.5rem;
  align-items: center;
  width: auto;
  padding: 0.45rem 0.8rem;
  border-radius: var(--radius);
  color: var(--muted-foreground);
  white-space: nowrap;
}

button:hover { color: var(--foreground) }
button[aria-pressed="true"] { background: var(--control); color: var(--foreground) }

.stars { color: #7a8da3; font-size: 0.8rem; letter-spacing: 1px }
.earned { color: var(--plastic) }

@media (max-width: 78rem) and (min-height: 30rem) {
  .levels { order: 1; width: 100%; gap: 0 }
  button { flex: 1; justify-content: center }
}

@media (max-width: 58rem), (max-height: 30rem) {
  button { flex-direction: column; gap: 0; padding: 0.2rem 0.35rem; font-size: 0.75rem }
}

/* Five names only fit on a phone if they wrap, whichever way up it's held. */
@media (max-width: 30rem), (max-width: 52rem) and (max-height: 30rem) {
  .levels { gap: 0 }
  button { width: min-content; padding-inline: 0.25rem; line-height: 1.15; white-space: normal; text-align: center }
  .stars { margin-top: auto }
}
