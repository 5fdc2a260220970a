.so-far { margin-top: 1.25rem; padding-top: 1rem; border-top: 1px solid var(--border) }
