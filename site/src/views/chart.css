svg { width: 100%; max-width: 26rem }
text { fill: var(--muted-foreground); font-size: 10px }
.gridline { stroke: var(--rule) }
.bar { fill: var(--rule) }
.too-few { fill: var(--wood); fill-opacity: 0.7 }
.chosen { fill: var(--paint) }
.threshold { stroke: var(--paint); stroke-width: 1.2; stroke-dasharray: 4 3 }
