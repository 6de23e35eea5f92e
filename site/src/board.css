.board { display: flex }

ol { display: grid; flex: 1; grid-auto-rows: 1fr; min-width: 0; margin: 0; padding: 0; list-style: none }
li { display: grid; padding-block: 0.25rem }
