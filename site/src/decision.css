h2, h3, h4, p { margin: 0 }
.adopt { justify-self: start; min-height: 2.75rem }
.review { width: 42rem }

.decision { display: grid; gap: 0; grid-template-columns: minmax(0, 1fr); padding: 0; overflow: hidden }
.decision > div { padding: 1.25rem clamp(1rem, 3vw, 1.5rem) }
.adopted { display: grid; gap: 0.375rem; border-block-start: 0.5rem solid var(--success-mark); background: var(--success-soft) }
.adopted h2 { font-size: 1.375rem; line-height: 1.25 }
.eyebrow { display: flex; gap: 0.375rem; align-items: center }
.instructions { margin-block-start: 0.375rem; padding-inline-start: 0.75rem; border-inline-start: 3px solid var(--success-mark) }

.passed-over, .leader-changes { display: grid; gap: 0.75rem }
.passed-over h3, .leader-changes h3 { font-size: 1rem }
.passed { display: flex; flex-wrap: wrap; gap: 0.25rem 1rem; padding-block-start: 0.75rem; border-block-start: 1px solid var(--border); break-inside: avoid }
.passed h4 { flex: 0 0 11rem; line-height: 1.5rem }
.reasons { display: grid; flex: 1 1 18rem; gap: 0.75rem; min-width: 0 }
.proposal { margin-block-end: 0.25rem; font-weight: 600 }
.leader-changes ul { margin: 0 }

@media print { h2, h3, h4, p { margin: 0 }
.adopt { display: none } }
