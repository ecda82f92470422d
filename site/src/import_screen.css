.file, .ignored { overflow-wrap: anywhere }
.ignored { max-height: 6rem; overflow-y: auto }
.help { max-width: 44rem }
.help ul { display: grid; gap: 0.4rem; margin: 0 }
.card h2, .card p { margin: 0 }
