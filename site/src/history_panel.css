.history { display: grid; gap: 0.75rem; justify-items: start; font-size: 0.875rem; outline: none }
h2, p, ol, li { margin: 0 }
h2 { font-size: 1.0625rem }
ol { padding: 0; list-style: none }
li { position: relative; padding-block-end: 0.875rem; padding-inline-start: 1.25rem; break-inside: avoid }
li::before { content: ""; position: absolute; inset-block-start: 0.4em; inset-inline-start: 0; width: 0.625rem; height: 0.625rem; border-radius: 50%; background: var(--dot, var(--input)) }
li:not(:last-child)::after { content: ""; position: absolute; inset-block: 1.375rem 0; inset-inline-start: 0.25rem; border-inline-start: 2px solid var(--border) }
.yes { --dot: var(--success-mark) }
.no { --dot: var(--destructive) }
.caution { --dot: var(--warning-mark) }
.reason { font-style: italic }
small { color: var(--muted-foreground); font-size: 0.8125rem }

@media screen { .only-printed, li:has(+ .only-printed)::after { display: none } }
@media print { button { display: none } }
