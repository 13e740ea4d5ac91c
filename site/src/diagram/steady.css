.steady { display: grid; grid-template-columns: minmax(0, 1fr); grid-auto-rows: max-content; gap: inherit }
.steady.fixed { height: var(--kept); overflow: hidden }
