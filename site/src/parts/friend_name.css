.address { color: var(--muted-foreground); font-family: var(--font-sans); font-size: 0.875rem; font-weight: normal; overflow-wrap: anywhere }
