.move { display: grid; gap: 0.75rem }
.move > button { justify-self: start }

.nights { display: grid; grid-template-columns: repeat(auto-fill, minmax(6.5rem, 1fr)); gap: 0.4rem }
.nights button { height: auto; min-height: 3rem; padding: 0.3rem; font-weight: normal }
.nights strong { display: block }

form { display: flex; flex-flow: row wrap; gap: 0.5rem }
form label { flex: 1 }
form button { align-self: end }
form > :global(:not(label, button)) { order: 1; width: 100% }
