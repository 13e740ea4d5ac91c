#plan:focus { outline: none }
.request { display: grid; grid-template-columns: auto 4.5rem minmax(0, 1fr); align-items: center; gap: 8px }
.answer, ol { display: grid; grid-template-columns: minmax(0, 1fr); gap: 10px; overflow-wrap: anywhere }
.answer:empty { margin-top: -10px }

li { display: grid; gap: 4px; margin: 0; padding-bottom: 10px; border-bottom: 1px solid var(--border) }
.line { display: grid; grid-template-columns: minmax(0, 1fr) auto; align-items: center; gap: 10px }
.line b { font-weight: 600 }
li > .line > b { font-size: 0.8rem; color: var(--muted-foreground) }
#spare { font-size: 0.85rem; color: var(--muted-foreground) }
