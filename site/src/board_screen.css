main > h2 { margin-block: 1.75rem 0.625rem; font-size: 1.0625rem }
.hazards { display: grid; gap: 0.75rem; margin: 0; padding: 0; list-style: none }
.hazards li, .hazards h3, .hazards p { margin: 0 }
.card { position: relative; display: flex; flex-wrap: wrap; gap: 1rem 2rem; padding: 1.125rem 1.25rem }
.card:hover { border-color: var(--input) }
.mine .card { border-color: var(--hi-vis); outline: 1px solid var(--hi-vis) }

.subject { display: grid; flex: 2 1 17rem; gap: 0.5rem; align-content: start; justify-items: start; min-width: 0 }
h3 { font-size: 1.125rem; line-height: 1.3 }
h3 a { color: inherit; text-decoration: none }

/* The title's link covers the whole card. */
h3 a::after { content: ""; position: absolute; inset: 0 }

.hazards .errand { display: flex; gap: 0.375rem; align-items: center; margin-block-start: 0.25rem; padding: 0.375rem 0.75rem; border-radius: var(--radius); background: var(--hi-vis); color: var(--tar); font-size: 0.9375rem; font-weight: 700 }

.progress { display: flex; flex: 3 1 20rem; gap: 1rem; min-width: 0 }
.front { display: grid; gap: 0.25rem; align-content: center; min-width: 0 }
.front .muted { font-size: 0.875rem }
.words { display: -webkit-box; overflow: hidden; -webkit-box-orient: vertical; -webkit-line-clamp: 2; font-weight: 600 }
.front .summary { --gap: 0.25rem 0.5rem; margin-block-start: 0.25rem }

.small-ladder { display: grid; flex: none; gap: 2px; width: 2.25rem; padding: 2px; border-inline: 2px solid var(--input) }
.small-ladder span { display: grid; place-items: center; min-height: 1.25rem; border-radius: 2px; background: var(--muted); color: var(--muted-foreground); font-size: 0.75rem; line-height: 1 }
.small-ladder .is-standing { box-shadow: inset 0 0 0 1.5px var(--step); color: var(--step); font-weight: 700 }
.small-ladder .is-front { background: var(--step); color: var(--background) }
.small-ladder .is-rejected { background: var(--destructive-soft); color: var(--destructive) }
.small-ladder :global(svg) { width: 0.875rem; height: 0.875rem }
