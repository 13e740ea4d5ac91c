.draw { display: grid; grid-template-columns: auto minmax(0, 1fr); align-items: center; gap: 8px; min-height: 32px }
.off { padding-left: 4px; color: var(--muted-foreground) }
