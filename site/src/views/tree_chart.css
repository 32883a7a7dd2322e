figure { margin: 0 }
.node { overflow: visible }
a { text-decoration: none }

.edges { overflow: hidden }
.edge { stroke: var(--noise); stroke-width: 1.5 }
.edge.adopted { stroke: var(--primary); stroke-width: 4; stroke-linecap: round }
.edge.unsure .rise { stroke-dasharray: 3 5 }

.dot { fill: var(--tone); stroke: var(--card); stroke-width: 2; pointer-events: none }
[data-verdict="provisional"] .dot { fill: var(--card); stroke: var(--tone) }
li[data-verdict="provisional"]::before { background: none }
li.trunk::before { width: 1.2rem; height: 4px; border: 0; border-radius: 2px; background: var(--primary); vertical-align: 0.15rem }

.ring { fill: transparent; stroke: transparent; stroke-width: 2 }
.guide { stroke: var(--border); stroke-dasharray: 1 3 }
text { fill: var(--muted-foreground); font-size: 11.5px; text-anchor: end }
.adopted text { fill: var(--foreground); font-weight: 600 }

.node:hover .ring, .selected .ring { stroke: var(--foreground) }
.guide.selected { stroke: var(--foreground) }
.selected text { fill: var(--primary-text); font-weight: 700 }
