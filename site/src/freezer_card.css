.freezer-card {
  display: flex; align-items: center; gap: 0.9rem; padding: 0.6rem 0.9rem 0.6rem 0.7rem;
  border: 1px solid color-mix(in srgb, var(--day) 45%, transparent); border-radius: var(--radius);
  background: color-mix(in srgb, var(--day) 7%, var(--card)); color: inherit; text-decoration: none;
}
.freezer-card:hover { border-color: var(--day); box-shadow: 0 0 0 1px var(--day) }
.flake { display: grid; flex: none; place-content: center; width: 3.2rem; color: var(--day); font-size: 1.6rem }
.words { display: grid; gap: 0.1rem }
strong { font: 600 1.1rem/1.2 var(--font-heading) }
.waste { color: var(--waste) }

@container (width < 25rem) {
  .freezer-card { gap: 0.6rem; padding: 0.5rem }
  .flake { width: 2.6rem }
}
