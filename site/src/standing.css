.standing {
  display: flex;
  flex-wrap: wrap;
  gap: 1rem 2rem;
  padding: 1.75rem 1.5rem 1.25rem;
  border: 1px solid var(--border);
  border-radius: calc(var(--radius) * 1.5);
  background: var(--tape) top / 100% 0.5rem no-repeat, var(--tar);
  color: var(--foreground);
  print-color-adjust: exact;
}

.standing > div { display: grid; flex: 2 1 20rem; gap: 0.375rem; align-content: center; min-width: 0 }
.standing > .next { flex: 1 1 17rem; padding: 0.875rem 1rem; border-radius: var(--radius); background: #ffffff12 }
h2, p { margin: 0 }
.eyebrow { color: var(--hi-vis) }
h2 { font-size: 1.375rem; line-height: 1.25 }
h2 a { color: inherit; text-decoration: none }
h2 a:hover { text-decoration: underline }
.awaited { font-weight: 600 }

@media (max-width: 40rem) {
  .standing { padding: 1.5rem 1rem 1rem }
  h2 { font-size: 1.125rem }
}
