.band { display: inline-flex; align-items: baseline; gap: 0.45em; white-space: nowrap }
.bars { display: inline-flex; align-items: end; gap: 2px; height: 0.8em }
.bars i { width: 4px; border-radius: 1px; background: var(--border) }
.bars i.filled { background: var(--primary-text) }
.bars i:nth-child(1) { height: 40% }
.bars i:nth-child(2) { height: 60% }
.bars i:nth-child(3) { height: 80% }
.bars i:nth-child(4) { height: 100% }
