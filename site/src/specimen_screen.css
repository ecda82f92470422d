.portrait { --drawing-size: 11rem; display: flex; flex-wrap: wrap; align-items: center; justify-content: center; gap: 1.5rem 2.5rem }
.portrait > :global(*) { margin: 0 }
.facts { display: grid; flex: 1 1 16rem; grid-template-columns: auto 1fr; align-items: baseline; gap: 0.5rem 1.5rem; margin: 0 }
.facts dt { color: var(--muted-foreground); font-weight: normal }
.facts dd { margin: 0; white-space: pre-line; overflow-wrap: anywhere }
.verdict { align-content: start }
