.message { --gap: 0.5rem; padding: 1rem 1.25rem; border-radius: var(--radius); background: var(--selected) }
.message strong { color: var(--primary-text) }
