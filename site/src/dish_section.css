.dish-name { font-size: 1.25rem }

.amounts { display: grid; grid-template-columns: 9rem minmax(0, 1fr); align-items: start; gap: 1rem }
.amounts > * { display: grid; gap: 0.375rem }
.stepper { display: flex; flex-flow: row wrap; gap: 0.25rem }
.stepper input { flex: 1; width: 0; min-width: 0; text-align: center }
.stepper :global(.field-error) { order: 1; width: 100% }

.effects { padding: 0.6rem 0.8rem; border-radius: var(--radius); background: var(--muted); font-size: 0.9rem }
.effects.harmful { background: color-mix(in srgb, var(--short) 10%, var(--card)); color: var(--short) }
