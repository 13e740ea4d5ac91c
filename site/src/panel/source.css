.headroom { display: grid; gap: 4px }
.gauge { display: flex; height: 6px; border-radius: 3px; overflow: hidden; background: var(--secondary) }
.gauge > span { background: var(--input); transition: width var(--glide) }
.over .gauge > span { background: var(--destructive) }
.over .hint { color: var(--destructive) }

.fact { display: flex; justify-content: space-between; gap: 12px }
.fact dt { font-size: var(--font-size); font-weight: 400; color: var(--muted-foreground); overflow-wrap: anywhere }
.fact dd { margin: 0; font-weight: 550; white-space: nowrap }
