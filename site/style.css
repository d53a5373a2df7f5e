@import "stet/look";

/* The colors are a building site's: black, and the yellow of a warning sign. */
@palette { color: #f2b705; gray: warm; buttons: ink }

:root {
  --radius: 8px;
  --font-size: 16px;
  --hi-vis: #ffc914;
  --tar: #1c1a17;
  --tape: repeating-linear-gradient(-45deg, var(--hi-vis) 0 14px, var(--tar) 14px 28px);
}

.brand > svg { background: var(--hi-vis); color: var(--tar) }
.brand > span { white-space: nowrap }

/* On a tablet, the top bar has room for the links or for the name, but not for both. */
@media (40rem < width < 62rem) { .brand > span { display: none } }

.account { height: auto; text-align: start; line-height: 1.2 }
.account small { display: block; color: var(--muted-foreground); font-weight: 400 }

.notice { display: grid; gap: 1.25rem; justify-items: center; max-width: 34rem; margin: 18vh auto 0; padding: 1rem; text-align: center }
.notice > svg { width: 4rem; height: 4rem; padding: 0.75rem; border-radius: 50%; background: var(--hi-vis); color: var(--tar) }

.sign-in { width: 100%; max-width: 24rem; margin-inline: auto }
.signed-out { visibility: hidden }
.sign-in-again { width: 26rem; border: 0; background: none; box-shadow: none }
.sign-in-again[open] { display: grid; gap: 1rem }
.sign-in-again > .row { order: -1 }
.sign-in-again::backdrop { background: var(--background) }
fieldset[name=code] { display: contents }

/* Each step has a color, which runs from green for the strongest to red for the weakest. */
.step-remove { --step: light-dark(#0b7549, #52d39a) }
.step-substitute { --step: light-dark(#0a6f8f, #5cc6e8) }
.step-guard { --step: light-dark(#4a55c4, #a3adff) }
.step-procedure { --step: light-dark(#a3560a, #f5ad5c) }
.step-protection { --step: light-dark(#b8322a, #ff948a) }

/* A name may be one long word, and may be in any sentence. */
main { overflow-wrap: anywhere }
main :is(table, button, .button, .badge) { overflow-wrap: normal }

/* What people have typed keeps its line breaks, and a long word can't widen the page. */
.typed { white-space: pre-line; overflow-wrap: anywhere }

.facts { --gap: 0.25rem 0.75rem; color: var(--muted-foreground); font-size: 0.875rem }
.facts > span { display: inline-flex; gap: 0.25rem; align-items: center; overflow-wrap: anywhere }

.step-name { color: var(--step); font-size: 0.875rem; font-weight: 700 }
.eyebrow { font-size: 0.8125rem; font-weight: 700; letter-spacing: 0.06em; text-transform: uppercase }
