line { stroke: var(--border); shape-rendering: crispEdges }
text { fill: var(--muted-foreground); font-size: 11px; text-anchor: end; font-variant-numeric: tabular-nums }
