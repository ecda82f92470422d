.tile { --drawing-size: 5rem; isolation: isolate; position: relative; display: grid; gap: 0.5rem; padding: 0.6rem; border: 1px solid var(--tray-edge); border-radius: var(--radius); background: var(--card); box-shadow: 0 1px 2px #0002 }
.tile:hover { border-color: var(--primary) }
.tile > :global(.drawing) { justify-self: center }
.tile.is-spare { border-style: dashed; background: color-mix(in srgb, var(--card) 40%, transparent); box-shadow: none }
.tile-top { display: flex; align-items: center; justify-content: space-between; gap: 0.25rem }
.tile:has([aria-current]) { outline: 2px solid var(--primary) }

/* The link covers its whole tile. */
.tile a { color: inherit; text-decoration: none }
.tile a::after { content: ""; position: absolute; inset: 0; z-index: 1 }

.tiles { display: grid; grid-template-columns: repeat(auto-fit, minmax(9.2rem, 1fr)); gap: 0.6rem; margin: 0; padding: 0; list-style: none }
.tiles.roomy { grid-template-columns: repeat(auto-fill, minmax(10rem, 1fr)) }
