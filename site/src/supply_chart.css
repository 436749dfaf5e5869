.supply { display: grid; grid-template-columns: 3.5rem 1fr 3.5rem; align-items: center; gap: 0.2rem 0.5rem }
.supply .row { grid-column: 1 / -1 }
.figure { font-variant-numeric: tabular-nums; text-align: end; white-space: nowrap }
.track { display: flex; height: 0.7rem; overflow: hidden; border-radius: 2px; background: var(--muted) }
.needed { background: var(--muted-foreground) }
.ready { background: var(--primary-text) }
.hoped { background: repeating-linear-gradient(135deg, var(--primary-text) 0 3px, transparent 3px 6px) }
