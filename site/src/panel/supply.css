.choice { display: grid; flex: 1; grid-template-columns: minmax(0, 1fr) auto; align-items: center; gap: 0 12px; padding-block: 5px; white-space: normal }
.choice b { font-weight: 550 }
.choice > :global(.consequences) { grid-column: 1 / -1 }
.barred b { font-weight: 400 }
.barred, small { color: var(--muted-foreground) }
