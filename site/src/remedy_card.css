.remedy { display: grid; gap: 0.75rem; grid-template-columns: minmax(0, 1fr); padding: 1rem; scroll-margin-top: 6rem; break-inside: avoid }
.remedy > :global(:not(dialog)) { margin: 0 }
.top { display: flex; flex-wrap: wrap; gap: 0.375rem 0.75rem; align-items: start }
.top hgroup { flex: 1 1 16rem; min-width: 0 }
.top h3 { font-size: 1rem; line-height: 1.35; text-wrap: pretty }
.top p { font-size: 0.8125rem }
.is-rejected { background: var(--muted); box-shadow: none }
.is-rejected h3 { color: var(--muted-foreground); text-decoration: line-through; text-decoration-thickness: 1px }
.blocked { display: flex; gap: 0.5rem; font-size: 0.875rem }
.blocked :global(svg) { flex: none; margin-block-start: 0.2em }
.last-time { display: grid; gap: 0.375rem; padding: 0.625rem 0.75rem; border: 1px dashed var(--input); border-radius: var(--radius) }
.last-time p { margin: 0 }

/* The buttons are large, since they're pressed on a phone, outdoors. */
.actions { display: flex; flex-wrap: wrap; gap: 0.5rem; align-items: center; padding-block-start: 0.75rem; border-block-start: 1px solid var(--border); outline: none }
.actions > button { flex: 1 1 auto; max-width: 14rem; min-height: 2.75rem }
.prompt { flex-basis: 100% }
.actions > form { flex: 1 }
.yes[aria-pressed=true] { background: var(--success); color: var(--background) }
.no[aria-pressed=true] { background: var(--destructive); color: var(--background) }

@media print { .actions { display: none } }
