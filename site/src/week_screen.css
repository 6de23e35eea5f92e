main { max-width: 84rem }
hgroup { flex-basis: auto }
h1 .badge { font-family: var(--font-sans); letter-spacing: 0 }
.week { display: grid; grid-template-columns: minmax(0, 1fr); gap: 1rem 3rem }

/* A night's sheet opens over the second column, and leaves the drawing in sight. */
@media (width >= 64rem) {
  .week { grid-template: auto 1fr / minmax(0, 1fr) 23rem; align-items: start }
  .drawing { grid-area: 1 / 1 / span 2 }
}
