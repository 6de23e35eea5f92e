.board { display: flex; margin-bottom: 0.5rem }

/* The arrows rely on every row being as tall as the others, with no gaps between them. */
ol { display: grid; flex: 1; grid-auto-rows: 1fr; min-width: 0; margin: 0; padding: 0; list-style: none }
li { container-type: inline-size; display: grid; min-height: calc((var(--ports) + 1) * 1.45rem); padding-block: 0.25rem }
