.source {
  display: grid; gap: 0.15rem; padding: 0.65rem 0.8rem; border-radius: var(--radius);
  background: color-mix(in srgb, var(--day) 8%, transparent); font-size: 0.9rem;
}
.called-off { --day: var(--short) }
h4 { color: var(--day); font: 600 1.05rem var(--font-heading) }
.note { font-style: italic }
.outcome { font-weight: 600 }
.short { color: var(--short) }

.amounts { display: flex; flex-wrap: wrap; align-items: center; gap: 0.3rem; margin-top: 0.35rem }
.amounts span { margin-inline-end: 0.2rem }
.amounts button { min-width: 2.1rem }
.amounts [aria-pressed=true] { border-color: var(--day); background: var(--day); color: var(--card) }
