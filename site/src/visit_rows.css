.visit {
  display: grid;
  grid-template-columns: repeat(2, minmax(0, 1fr));
  gap: 0.625rem;
  padding: 0.75rem;
  border-radius: var(--radius);
  background: var(--muted);
}
