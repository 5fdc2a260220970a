.so-far { margin-top: 1.25rem; padding-top: 1rem; border-top: 1px solid var(--border) }

/* If this were centered, the form would move from under a finger as the list below it comes. */
.care-dialog { margin-top: 1.25rem }
