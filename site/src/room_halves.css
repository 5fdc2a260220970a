.halves { display: grid; grid-template-columns: minmax(0, 5fr) minmax(0, 7fr); gap: 3rem; align-items: start }
.segmented { display: none }

/* A narrow screen shows one half at a time. room_halves.stet has this width too. */
@media (max-width: 52rem) {
  .halves { display: block }

  /* A hidden dialog would still keep taps from the rest of the page. */
  .halves > :not(.chosen, :has(:global(dialog[open]))) { display: none }
  .segmented { display: flex; width: 100% }
  .segmented button { flex: 1 }
}
