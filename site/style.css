@import "stet/look";

/* The colors are a building site's: black, and the yellow of a warning sign. */
@palette { color: #f2b705; gray: warm; buttons: ink }

:root {
  --radius: 8px;
  --font-size: 16px;
  --hi-vis: #ffc914;
  --tar: #1c1a17;
  --tape: repeating-linear-gradient(-45deg, var(--hi-vis) 0 14px, var(--tar) 14px 28px);
}

.account { height: auto; text-align: start; line-height: 1.2 }
.account small { display: block; color: var(--muted-foreground); font-weight: 400 }

.notice { display: grid; gap: 1.25rem; justify-items: center; max-width: 34rem; margin: 18vh auto 0; padding: 1rem; text-align: center }
.notice > svg { width: 4rem; height: 4rem; padding: 0.75rem; border-radius: 50%; background: var(--hi-vis); color: var(--tar) }

.sign-in { width: 100%; max-width: 24rem; margin-inline: auto }
.signed-out { visibility: hidden }
.sign-in-again { width: 26rem; border: 0; background: none; box-shadow: none }
.sign-in-again[open] { display: grid; gap: 1rem }
.sign-in-again > .row { order: -1 }
.sign-in-again::backdrop { background: var(--background) }
fieldset[name=code] { display: contents }
