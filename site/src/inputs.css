label { gap: 3px; font-size: 0.8rem; font-weight: 500; min-width: 0 }
.number-input { min-width: 0; font-size: var(--font-size); font-weight: 400 }
.number-input input { width: 100%; min-width: 0; text-align: end }
.number-input span { font-size: 0.8rem; color: var(--muted-foreground) }

.name-input { width: 100%; min-width: 0; font-weight: 600; text-overflow: ellipsis }
.name-input:not(:hover, :focus) { border-color: transparent; background: none; box-shadow: none }
