.short { color: var(--short) }
.waste { color: var(--waste) }

.totals { display: flex; justify-content: space-between; gap: 0.75rem; margin: 0; padding: 0.25rem 0.25rem 0 }
.totals div { display: flex; flex-direction: column-reverse; justify-content: start }
.totals dd { margin: 0; font-size: 2rem; font-weight: 700; line-height: 1.15 }
.totals dt { color: var(--muted-foreground); font-size: 0.8rem; font-weight: 400 }

.link { font-weight: 600; text-align: start; white-space: normal }
.chances { --gap: 0.3rem; margin-top: 0.35rem }
