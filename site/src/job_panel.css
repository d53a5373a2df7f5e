.job { display: grid; gap: 0.75rem; grid-template-columns: minmax(0, 1fr); padding: 1.25rem clamp(1rem, 3vw, 1.5rem); border-block-end: 1px solid var(--border); outline: none }
h3, p, ol, li { margin: 0 }
h3 { font-size: 1rem }
.summary { --gap: 0.375rem 0.75rem }
.duty, .follow-up { font-weight: 600 }
ol { display: grid; gap: 0.5rem; padding: 0; list-style: none }
li, .latest { padding-inline-start: 0.75rem; border-inline-start: 3px solid var(--border); break-inside: avoid }
.moves button { min-height: 2.75rem }

@media print { .moves { display: none } }
