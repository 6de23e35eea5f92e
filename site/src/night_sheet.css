.night-sheet { width: min(27rem, 100vw); max-width: none }

/* The week stays readable, since it shows what a change would do. */
.night-sheet::backdrop { background: rgb(0 0 0 / 4%); backdrop-filter: none }

.sections { display: grid; grid-template-columns: minmax(0, 1fr); gap: 1rem; overflow-wrap: anywhere }
h2 { color: var(--day); font-family: var(--font-heading); font-size: 1.4rem }
.sections :global(section) { display: grid; gap: 0.5rem; padding-top: 1rem; border-top: 1px solid var(--border) }
.sections :global(:is(h3, h4, p)) { margin: 0 }
