@import "stet/look";

@palette { color: #3d6b35; gray: warm }

:root {
  --font-heading: "Iowan Old Style", "Palatino Linotype", Palatino, Georgia, serif;
  --radius: 0.7rem;
  --background: light-dark(#fbf8f2, #171512);
  --short: light-dark(#bb2720, #ff8f85);
  --waste: light-dark(#a86400, #f2b84b);
  --frozen: light-dark(#0a7aa8, #8fdcff);
}

@media (width >= 64rem) { .shell > header { padding-inline: max(2.5rem, 50% - 39.5rem) } }
.brand { min-width: 0; font-family: var(--font-heading) }
.brand span { overflow: hidden; text-overflow: ellipsis; white-space: nowrap }
main.narrow { max-width: 40rem }
form.card { max-width: none }
input[role=combobox] { width: 100% }
.account { color: inherit; text-decoration: none }

.welcome {
  display: flex; flex-wrap: wrap; place-content: center; align-items: center; gap: 2rem 4rem;
  max-width: 60rem; min-height: 100dvh; margin-inline: auto; padding: 1.5rem;
}
.welcome > :first-child { flex: 1 1 20rem }
.welcome > :first-child > svg { width: 3.5rem; height: 3.5rem; color: var(--primary-text) }
.welcome h1 { font-size: clamp(2rem, 5vw, 3.2rem); line-height: 1.1 }
.welcome h1 + p { color: var(--muted-foreground); font-size: 1.15rem }

.sign-in { width: 100%; max-width: 24rem; margin-inline: auto }
.signed-out { visibility: hidden }
.sign-in-again { width: 26rem; border: 0; background: none; box-shadow: none }
.sign-in-again[open] { display: grid; gap: 1rem }
.sign-in-again > .row { order: -1 }
.sign-in-again::backdrop { background: var(--background) }
fieldset[name=code] { display: contents }

/* Each weekday's portions have its color. Red and amber are kept for shortages and waste. */
.weekday-1 { --day: light-dark(#2f7234, #86cf8b) }
.weekday-2 { --day: light-dark(#2563b0, #8ab8f5) }
.weekday-3 { --day: light-dark(#8a3fa8, #d5a0ec) }
.weekday-4 { --day: light-dark(#0b7276, #63cfd2) }
.weekday-5 { --day: light-dark(#7a5537, #d6b08e) }
.weekday-6 { --day: light-dark(#5049c4, #aaa6f7) }
.weekday-7 { --day: light-dark(#4f6275, #a9bbcc) }
.freezer { --day: var(--frozen) }

.dots { display: inline-flex; flex-wrap: wrap; gap: 0.2rem; max-width: 7.4rem }
.dot { width: 0.75rem; height: 0.75rem; border-radius: 50%; background: var(--day) }
.dot.unclaimed { border: 2px solid var(--waste); background: none }
.dot.frozen { border-radius: 0.15rem; background: var(--frozen) }

/* The lists beside the week. */
.panel {
  display: grid; gap: 0.6rem; padding: 1rem; border: 1px solid var(--border); border-radius: var(--radius);
  background: var(--card); font-size: 0.9rem; overflow-wrap: anywhere;
}
.panel h2 { display: flex; align-items: center; gap: 0.5rem; font-size: 1.05rem }
.panel ul { display: grid; gap: 0.8rem; margin: 0; padding: 0; list-style: none }
.panel :is(h2, p) { margin: 0 }
