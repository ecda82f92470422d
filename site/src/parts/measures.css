.measures { display: grid; grid-template-columns: auto auto; justify-content: space-between; align-items: center; gap: 0.1rem 0.3rem; margin: 0; font-size: 0.8rem }
.measures dt { color: var(--muted-foreground); font-weight: normal; white-space: nowrap }
.measures dd { margin: 0; text-align: end; font-weight: 600; font-variant-numeric: tabular-nums }

.pips { position: relative; display: inline-flex; gap: 2px; vertical-align: middle }
.pips i { width: 0.5rem; height: 0.5rem; border: 1px solid var(--primary-text); border-radius: 50%; opacity: 0.45 }
.pips .filled { background: var(--primary-text); opacity: 1; print-color-adjust: exact }
