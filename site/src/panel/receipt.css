.receipt { display: grid; gap: 9px; --bar-height: 6px }
li { display: grid; grid-template-columns: minmax(0, 1fr) auto; gap: 2px 8px; margin: 0 }
.label { font-weight: 550; overflow-wrap: anywhere }
.across, small { grid-column: 1 / -1 }
small { font-size: 0.78rem; color: var(--muted-foreground) }
em { display: block; font-style: normal; font-weight: 550; color: var(--idle) }
.total { padding-top: 8px; border-top: 1px solid var(--edge) }
