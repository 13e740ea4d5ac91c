.wiring { display: grid; grid-template-columns: minmax(0, 1fr) 6.5rem; gap: 8px }
