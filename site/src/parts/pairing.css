.pairing { --drawing-size: 5rem; width: 100%; text-align: start; display: grid; grid-template-columns: 1fr 1fr; gap: 0.6rem }
.pairing > div { display: grid; gap: 0.5rem; padding: 0.6rem; border: 1px dashed var(--tray-edge); border-radius: var(--radius) }
.pairing > .keeper-side { border-style: solid; background: var(--tray) }
.pairing :global(.drawing) { justify-self: center }
.pairing a { justify-self: start }
