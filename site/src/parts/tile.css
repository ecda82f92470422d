.tile { --drawing-size: 5rem; position: relative; display: grid; gap: 0.5rem; padding: 0.6rem; border: 1px solid var(--tray-edge); border-radius: var(--radius); background: var(--card); box-shadow: 0 1px 2px #0002 }
.tile:hover { border-color: var(--primary) }
.tile > :global(.drawing) { justify-self: center }
.tile.is-spare { border-style: dashed; background: color-mix(in srgb, var(--card) 40%, transparent); box-shadow: none }
.tile-top { display: flex; align-items: center; justify-content: space-between; gap: 0.25rem }
