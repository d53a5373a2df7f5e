.ladder { margin: 0; padding: 0; list-style: none }

.rung {
  --marker: 2.5rem;
  position: relative;
  display: grid;
  gap: 0.75rem;
  grid-template-columns: minmax(0, 1fr);
  margin: 0;
  padding-block-end: 1.75rem;
  padding-inline-start: calc(var(--marker) + 1rem);
}

/* Two rails and their rungs lead down from each step's number to the next. */
.rung:not(:last-child)::before {
  content: "";
  position: absolute;
  inset-block: var(--marker) 0;
  inset-inline-start: calc(var(--marker) / 2 - 0.625rem);
  width: 1.25rem;
  border-inline: 2px solid;
  background: repeating-linear-gradient(transparent 0 12px, currentColor 12px 14px);
  color: var(--step);
  opacity: 0.35;
}

.marker {
  position: absolute;
  inset-inline-start: 0;
  display: grid;
  place-items: center;
  width: var(--marker);
  height: var(--marker);
  border: 2px solid var(--step);
  border-radius: var(--radius);
  background: var(--step);
  color: var(--background);
  font-size: 1.125rem;
  font-weight: 700;
}

.is-empty .marker { background: var(--background); color: var(--step) }
.title { display: flex; gap: 0.75rem; align-items: start; justify-content: space-between }
.title hgroup { gap: 0 }
.title h2 { font-size: 1.0625rem; line-height: 1.25 }
.title p { margin: 0; font-size: 0.875rem }
.title button { flex: none }

@media (max-width: 40rem) {
  .rung { --marker: 1.875rem; padding-inline-start: calc(var(--marker) + 0.625rem) }
}

@media print { .title button { display: none } }
