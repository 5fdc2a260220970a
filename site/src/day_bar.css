.track, .hour-labels { position: relative; flex-basis: 100%; height: 0.875rem }
.track { border-radius: 1rem; background: var(--muted) }
.stay { position: absolute; inset-block: 0; border-radius: 1rem; background: color-mix(in srgb, var(--primary) 28%, transparent) }

.dot {
  position: absolute;
  top: 50%;
  width: 0.625rem;
  height: 0.625rem;
  translate: -50% -50%;
  border: 2px solid var(--kind-ink);
  border-radius: 50%;
  background: var(--kind-ink);
}

.ring { background: var(--card) }
.hour-labels { flex-basis: auto; margin-bottom: -1rem }
.hour-labels small { position: absolute; translate: -50%; color: var(--muted-foreground); font-size: 0.75rem; white-space: nowrap }
