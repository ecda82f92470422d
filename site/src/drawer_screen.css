.summary { display: flex; flex-wrap: wrap; align-items: center; justify-content: space-between; gap: 1rem }
.summary .stats { flex: 0 1 28rem; grid-template-columns: repeat(3, 1fr) }

.trays { display: flex; flex-wrap: wrap; gap: 1rem }
.tray { display: flex; flex-direction: column; justify-content: space-between; gap: 0.6rem; max-width: 100%; padding: 0.75rem; border: 1px solid var(--tray-edge); border-radius: calc(var(--radius) * 1.5); background: var(--tray); box-shadow: inset 0 2px 5px #0001; break-inside: avoid }
.tray hgroup { margin: 0; overflow-wrap: anywhere }
.tray h2 { font-size: 1.1rem }
.tray hgroup p { margin: 0; font-size: 0.85rem }
