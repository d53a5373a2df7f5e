.by-step { display: grid; gap: 0.5rem; grid-template-columns: repeat(auto-fit, minmax(6.25rem, 1fr)); margin: 0 0 1.5rem }
.by-step div { display: flex; flex-direction: column-reverse; justify-content: start; padding: 0.5rem 0.75rem; border-block-start: 0.25rem solid var(--step); background: var(--card) }
dt { margin: 0; color: var(--muted-foreground); font-size: 0.875rem; font-weight: 400 }
dd { margin: 0; color: var(--step); font-size: 1.5rem; font-weight: 700 }
.row-link { font-weight: 600 }
small { display: block; color: var(--muted-foreground); font-weight: 400 }

/* When a row becomes a card, its remedy gets a whole line. */
main :global(td:has(.outcome)) { flex: 1 0 100% }
