.night {
  display: grid; grid-template-columns: auto minmax(0, 1fr) auto; align-items: center; align-content: center;
  gap: 0.25rem 0.9rem; width: 100%; min-height: 4.75rem; padding: 0.6rem 0.9rem 0.6rem 0.7rem;
  border: 1px solid var(--border); border-radius: var(--radius);
  background: var(--card); text-align: start; white-space: normal; cursor: pointer;
}
.night:hover, .night[aria-expanded=true] { border-color: var(--day); box-shadow: 0 0 0 1px var(--day) }
.night.free { border-style: dashed }
.night.free, .night.faded { background: none }
.night.short { border-color: var(--short); background: color-mix(in srgb, var(--short) 5%, var(--card)) }

.date {
  display: grid; place-content: center; width: 3.2rem; height: 3.2rem; border-radius: 0.55rem;
  background: color-mix(in srgb, var(--day) 12%, transparent); color: var(--day);
  font-size: 1.25rem; font-weight: 700; line-height: 1.1; text-align: center;
}
.date small { color: inherit; font-size: 0.65rem; letter-spacing: 0.04em; text-transform: uppercase }
.today .date { background: var(--day); color: var(--card) }

.meal { display: grid; gap: 0.2rem; overflow-wrap: anywhere }
.other-week { color: var(--muted-foreground); font-size: 0.65rem; letter-spacing: 0.05em; line-height: 1; text-transform: uppercase }
.dish { font: 600 1.1rem/1.2 var(--font-heading) }
.dish.undecided { color: var(--muted-foreground); font-style: italic; font-weight: 400 }
.cook { display: flex; flex-wrap: wrap; align-items: center; gap: 0.2rem 0.4rem; color: var(--muted-foreground); font-size: 0.85rem }
.face { width: 1.3rem; height: 1.3rem; font-size: 0.65rem }
.invite { color: var(--primary-text); font-size: 0.85rem; font-weight: 600 }
.spare { display: grid; justify-items: end; gap: 0.3rem; color: var(--muted-foreground) }
.spare small.frozen { color: var(--frozen); font-weight: 600 }

@container (width < 25rem) {
  .night { grid-template-columns: auto minmax(0, 1fr); column-gap: 0.6rem; padding: 0.5rem }
  .date { width: 2.6rem; font-size: 1.1rem }
  .dish { font-size: 1rem }
  .night:has(.spare) .date { grid-row: span 2 }
  .spare { justify-items: start; gap: 0.1rem }
}
