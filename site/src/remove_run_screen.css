.ends { display: grid; grid-template-columns: 1fr 1fr; align-items: start; gap: 0.75rem; max-width: 26rem; margin: 0; padding: 0; border: 0 }
.ends > button { grid-column: 1 / -1; justify-self: start }
.card h2, .card p { margin: 0 }
