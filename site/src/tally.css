.tally { display: flex; flex-wrap: wrap; gap: 0.25rem 0.75rem; align-items: center }
.tally small { color: var(--muted-foreground) }
.bar { display: flex; gap: 3px; width: 9rem; print-color-adjust: exact }
.bar i { flex: 1; height: 0.625rem; border: 1px solid var(--input); border-radius: 2px }
.bar .yes { border-color: transparent; background: var(--success-mark) }
.bar .no { border-color: transparent; background: var(--destructive) }

.votes { display: grid; gap: 0.25rem; margin: 0; padding: 0; font-size: 0.9375rem; list-style: none }
.votes li { display: flex; gap: 0.5rem; margin: 0 }
.votes :global(svg) { flex: none; margin-block-start: 0.2em }
