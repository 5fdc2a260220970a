.written { font-size: 1.0625rem }
.personal { background: var(--kind-tint); color: var(--kind-ink) }
.signature { color: var(--muted-foreground); font: italic 1.0625rem var(--font-heading); text-align: end }
