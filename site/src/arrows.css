/* --unit is how wide one of the drawing's own units is on the screen. */
.arrows { --unit: 0.058rem; position: relative; flex: none; width: calc(var(--width) * var(--unit)) }
.arrows > svg { position: absolute; width: 100%; height: 100%; overflow: visible }
.short { --day: var(--short) }
.unclaimed { --day: var(--waste) }

path { fill: none; stroke: var(--day); stroke-width: 3; vector-effect: non-scaling-stroke }
path.casing { stroke: var(--background); stroke-width: 9 }
path.backing { stroke: var(--background); stroke-width: 5 }
path.short { stroke-dasharray: 7 4 }
path.unclaimed { stroke-dasharray: 0 7; stroke-linecap: round; stroke-width: 2.5 }

.arrowhead, .tail { position: absolute; display: flex; align-items: center; font-size: 0.8rem; font-weight: 700 }
.arrowhead { left: 1px; gap: 0.7rem; translate: 0 -50% }
.arrowhead::before {
  content: ""; width: 0.7rem; height: 0.9rem;
  background: var(--day); clip-path: polygon(0 50%, 100% 0, 100% 100%);
}
.arrowhead b {
  min-width: 1.35rem; padding-inline: 0.3rem; border-radius: 1rem;
  background: var(--day); color: var(--background); line-height: 1.35rem; text-align: center;
}

.tail {
  left: calc(var(--x) * var(--unit)); flex-direction: column; translate: -50% -50%;
  padding: 0.15rem 0.25rem 0.3rem; border: 1.5px solid; border-radius: 1rem;
  background: color-mix(in srgb, var(--waste) 8%, var(--card)); color: var(--waste); line-height: 1.2;
}

.legend {
  display: flex; flex-wrap: wrap; gap: 0.3rem 1.5rem; margin: 0; padding: 0;
  color: var(--muted-foreground); font-size: 0.8rem;
}
.legend li { display: flex; align-items: center; gap: 0.5rem }
.sample { width: 1.6rem; border-top: 3px solid var(--day, var(--muted-foreground)) }
.sample.short { border-top-style: dashed }
.sample.unclaimed { border-top-style: dotted }

@media (width < 40rem) {
  .arrows { --unit: 0.031rem }
  .arrowhead, .tail { gap: 0.1rem; font-size: 0.7rem }
  .tail { padding-inline: 0.1rem }
}
