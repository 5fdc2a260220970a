/* Five kinds have to fit across a phone. */
.care-kinds { gap: 0.25rem }
.kinds.care-kinds label { flex-direction: column; flex-basis: auto; gap: 0.125rem; padding-inline: 0.125rem; font-size: 0.8125rem }

.doses { display: grid; gap: 0.25rem; padding: 0.75rem; border-radius: var(--radius); background: var(--kind-tint) }
.doses strong { color: var(--kind-ink) }
