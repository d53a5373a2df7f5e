.welcome { display: flex; flex-wrap: wrap; min-height: 100dvh; padding: 0 }
.welcome > div { display: grid; flex: 1 1 26rem; align-content: center; min-width: 0; padding: clamp(1.5rem, 5vw, 4.5rem) }
.pitch { gap: 1.25rem; background: var(--tape) bottom / 100% 0.75rem no-repeat, var(--tar); color: var(--foreground) }
.pitch > * { max-width: 34rem; margin: 0 }
.eyebrow { display: flex; gap: 0.5rem; align-items: center; color: var(--hi-vis) }
h1 { font-size: clamp(1.375rem, 3.2vw, 2.5rem); line-height: 1.15 }
ol { display: grid; gap: 0.375rem; padding: 0.5rem 0 0; list-style: none }
li { margin: 0; padding: 0.5rem 0.875rem; border-radius: 4px; background: var(--step); color: var(--tar); font-weight: 700 }

/* On a phone, the form has to be in view without scrolling. */
@media (max-width: 52rem) {
  ol, .muted { display: none }
  .welcome > .entry { align-content: start }
  .welcome > .pitch { padding-block-end: 2.25rem }
}
