@import "stet/look";

@palette { color: #2f7d5b; gray: warm }

:root {
  --radius: 0.75rem;
  --font-size: 1rem;
  --font-heading: ui-rounded, "Iowan Old Style", Georgia, "Liberation Serif", serif;
}

.sign-in { width: 100%; max-width: 25rem; margin: 8vh auto 0; padding: 2rem }
.sign-in hgroup { display: grid; justify-items: center; text-align: center }
.sign-in hgroup svg { width: 3rem; height: 3rem; color: var(--primary-text) }
.signed-out { visibility: hidden }
.sign-in-again { width: 26rem; border: 0; background: none; box-shadow: none }
.sign-in-again[open] { display: grid; gap: 1rem }
.sign-in-again > .row { order: -1 }
.sign-in-again::backdrop { background: var(--background) }
