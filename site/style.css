@import "stet/look";

@palette { color: #2f7d5b; gray: warm }

:root {
  --radius: 0.75rem;
  --font-size: 1rem;
  --font-heading: ui-rounded, "Iowan Old Style", Georgia, "Liberation Serif", serif;
}

main form, main p { max-width: none }
main > section { border-top: 1px solid var(--border) }
.stack > * { margin-block: 0 }
[role=combobox] { width: 100% }
[role=option] { white-space: normal; overflow-wrap: anywhere }

.sign-in { width: 100%; max-width: 25rem; margin: 8vh auto 0; padding: 2rem }
.sign-in hgroup { display: grid; gap: 0.5rem; justify-items: center; text-align: center }
.sign-in hgroup svg { width: 3rem; height: 3rem; color: var(--primary-text) }
.sign-in .primary { width: 100%; min-height: 2.75rem }
.signed-out { visibility: hidden }
.sign-in-again { width: 26rem; border: 0; background: none; box-shadow: none }
.sign-in-again[open] { display: grid; gap: 1rem }
.sign-in-again > .row { order: -1 }
.sign-in-again::backdrop { background: var(--background) }

/* Each kind of entry or care has the same colors wherever it's shown. */
.kind-meal { --kind-tint: light-dark(#fdecd2, #4a3312); --kind-ink: light-dark(#8f4d00, #f6c177) }
.kind-nap { --kind-tint: light-dark(#e7e5fb, #322e5c); --kind-ink: light-dark(#4c43a8, #bdb6f7) }
.kind-activity { --kind-tint: light-dark(#fce3e6, #52262e); --kind-ink: light-dark(#a52f4a, #f7a8b8) }
.kind-diaper { --kind-tint: light-dark(#d8f1ec, #17403a); --kind-ink: light-dark(#12665a, #8fdccf) }
.kind-bottle { --kind-tint: light-dark(#dcecfb, #1c3854); --kind-ink: light-dark(#1a5a96, #9cc8f2) }
.kind-medicine { --kind-tint: light-dark(#f5e1f7, #48264d); --kind-ink: light-dark(#852f91, #e5adec) }
.kind-injury { --kind-tint: light-dark(#fde1d9, #57251a); --kind-ink: light-dark(#a72e12, #f9ab97) }
.tinted { background: var(--kind-tint); color: var(--kind-ink) }

/* Radio buttons that are drawn as tiles. */
.kinds { display: flex; gap: 0.5rem }

.kinds label {
  position: relative;
  display: flex;
  flex: 1;
  align-items: center;
  justify-content: center;
  gap: 0.375rem;
  padding: 0.625rem 0.25rem;
  border: 1px solid var(--border);
  border-radius: var(--radius);
  font-weight: 600;
  cursor: pointer;
}

.kinds label:has(:checked) { border-color: var(--kind-ink); background: var(--kind-tint); color: var(--kind-ink) }
.kinds label:has(:focus-visible) { outline: 2px solid var(--ring); outline-offset: 2px }

.timeline { margin: 0; padding: 0; list-style: none }
.timeline.latest { padding: 0.75rem; border-radius: var(--radius); background: var(--muted) }
.written { margin: 0; white-space: pre-line; overflow-wrap: anywhere }
