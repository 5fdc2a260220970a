.kinds { display: flex; gap: 0.5rem }

.kinds label {
  position: relative;
  display: flex;
  flex: 1;
  align-items: center;
  justify-content: center;
  gap: 0.375rem;
  padding: 0.625rem 0.25rem;
  border: 1px solid var(--border);
  border-radius: var(--radius);
  font-weight: 600;
  cursor: pointer;
}

.kinds label:has(:checked) { border-color: var(--kind-ink); background: var(--kind-tint); color: var(--kind-ink) }
.kinds label:has(:focus-visible) { outline: 2px solid var(--ring); outline-offset: 2px }
.times { align-items: end }
.times button { min-height: 2.5rem }
