.written { font-size: 1.0625rem }
.personal { background: var(--kind-tint); color: var(--kind-ink) }
.signature { color: var(--muted-foreground); font: italic 1.0625rem var(--font-heading); text-align: end }
.totals { --gap: 0.5rem; padding: 0; list-style: none }
.totals li { margin: 0; padding: 0.5rem 0.75rem; border-radius: var(--radius); font-weight: 600 }
