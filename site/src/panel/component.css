.draws { display: grid; grid-template-columns: minmax(0, 1fr) 11rem; align-items: center; gap: 4px 8px }
#state { overflow-wrap: anywhere }
.draws > span { overflow-wrap: anywhere }
