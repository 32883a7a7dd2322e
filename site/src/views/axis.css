line { stroke: var(--border); shape-rendering: crispEdges }
text { fill: var(--muted-foreground); font-size: 11px; text-anchor: end; font-variant-numeric: tabular-nums }

/* A chart is laid out in percentages and not scaled, so its text keeps its size. */
.plot { display: flex; align-items: start; overflow-x: auto; padding-inline-end: 0.25rem }
.ticks { position: sticky; left: 0; flex: none; width: 3.75rem; background: var(--card) }
.plot > :global(svg:last-child) { flex: 1; overflow: visible }
