svg#chart { width: 100%; touch-action: none; user-select: none }
line { stroke: var(--border) }
text { font-size: 10px; text-anchor: middle; fill: var(--muted-foreground) }
text.end { text-anchor: end }

.conversion { --line: var(--conversion) }
.overall { --line: var(--idle) }
polyline { fill: none; stroke: var(--line); stroke-width: 2; stroke-linejoin: round }
circle.now { fill: var(--foreground); stroke: var(--card); stroke-width: 1.5 }
.handle { fill: var(--card); stroke: var(--conversion); stroke-width: 2.5; cursor: ns-resize }
.handle:hover { fill: var(--conversion) }

.key { display: flex; flex-wrap: wrap; gap: 0 14px }
.key > span::before { content: ""; display: inline-block; width: 12px; height: 3px; margin-right: 5px; vertical-align: middle; background: var(--line) }
.key > .now::before { width: 8px; height: 8px; border-radius: 50%; background: var(--foreground) }

.points { display: grid; gap: 4px }
.points li { display: grid; grid-template-columns: minmax(0, 1fr) minmax(0, 1fr) auto; gap: 6px; margin: 0 }
