.exception {
  display: grid;
  justify-content: start;
  gap: 0.125rem;
  width: 100%;
  padding: 0.5rem 0.75rem;
  border-radius: calc(var(--radius) - 0.25rem);
  background: color-mix(in srgb, var(--kind-tint) 55%, transparent);
  text-align: start;
  overflow-wrap: anywhere;
}

.exception:hover { background: var(--kind-tint) }
.exception strong { color: var(--kind-ink) }
