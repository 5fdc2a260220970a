li { position: relative; display: flex; gap: 0.875rem; padding-bottom: 1.5rem; break-inside: avoid }

/* A line joins each mark to the next. */
li:not(:last-child)::before {
  content: "";
  position: absolute;
  inset-block: 2.75rem 0.25rem;
  inset-inline-start: calc(1.25rem - 1px);
  border-inline-start: 2px solid var(--border);
}

.mark {
  display: grid;
  flex: none;
  place-items: center;
  width: 2.5rem;
  height: 2.5rem;
  border-radius: 50%;
  background: var(--kind-tint);
  color: var(--kind-ink);
}

.body { display: grid; flex: 1; gap: 0.375rem; min-width: 0 }
.row { --gap: 0.25rem; flex-wrap: nowrap; min-height: 2.5rem; margin-bottom: -0.5rem }
.when { flex: 1; margin: 0; color: var(--muted-foreground); font-size: 0.875rem }
.when strong { margin-inline-end: 0.25rem; color: var(--kind-ink) }

li:last-child { padding-bottom: 0 }
.milestone { --kind-tint: var(--selected); --kind-ink: var(--primary-text) }
.milestone p { align-self: center; margin: 0; font-weight: 600 }
