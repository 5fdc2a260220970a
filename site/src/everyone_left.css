button { min-height: 2.5rem }

/* The whole of a child's row can be tapped. */
.leavers label { display: flex; align-items: center; gap: 0.75rem; padding-block: 0.75rem; cursor: pointer }
.leavers label + label { border-top: 1px solid var(--border) }
.leavers input { flex: none; width: 1.25rem; height: 1.25rem; margin: 0 }
.leavers strong { flex: 1; min-width: 0; overflow-wrap: anywhere }

.departure { display: grid; grid-template-columns: repeat(2, minmax(0, 1fr)); gap: 0.625rem; align-items: start }
