/* Each round makes its own rows. `:where` lets any class of its own override these. */
:where(.outcomes) :global(li) { padding: 0.5rem 0; border-top: 1px solid var(--line) }
:where(.outcomes) :global(div) { display: flex; justify-content: space-between; align-items: baseline; gap: 1rem }
:where(.outcomes) :global(span) { color: var(--found); white-space: nowrap }
:where(.outcomes) :global(.missed span) { color: var(--pale-missed) }
:where(.outcomes) :global(p) { padding: 0.15rem 0 0 2.3rem; font-size: 0.85rem; color: var(--muted-foreground) }
