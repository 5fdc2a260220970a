ul { margin: 0; padding: 0; list-style: none }
li { display: flex; flex-wrap: wrap; align-items: center; gap: 0.375rem 0.625rem; padding-block: 0.75rem }
li + li { border-top: 1px solid var(--border) }
.who { display: grid; flex: 1; min-width: 0; overflow-wrap: anywhere }
li > button { min-height: 2.5rem }
.arrive { border-color: transparent; background: var(--selected); color: var(--primary-text) }

/* A green dot marks each child who is in the room now. */
.face { position: relative; display: flex }
.here .face::after {
  content: "";
  position: absolute;
  inset: auto -2px -2px auto;
  width: 0.8rem;
  height: 0.8rem;
  border: 2px solid var(--background);
  border-radius: 50%;
  background: var(--success-mark);
}

.care { flex-basis: 100%; flex-wrap: nowrap }
.care button { flex: none; min-height: 2.5rem; margin-inline-start: auto }
.latest-care { --gap: 0.25rem }
.latest-care .badge { font-size: 0.75rem }
