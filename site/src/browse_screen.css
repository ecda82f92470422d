.offer { display: flex; flex-direction: column; gap: 0.75rem; padding: 0.9rem }
.offer > :global(:not(dialog)) { margin: 0 }
.offer > hgroup { flex-grow: 1 }
.plinth { --drawing-size: 7rem; display: grid; place-items: center; padding: 1rem; border-radius: var(--radius); background: var(--tray) }
