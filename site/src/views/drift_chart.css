.drift { margin: 0 }
.point { --tone: var(--foreground) }
.reference { --tone: var(--reference) }
.provisional { --tone: var(--provisional) }

.trend { stroke: var(--reference); stroke-width: 2 }
.stem { stroke: var(--tone); stroke-width: 1.5; opacity: 0.5 }
circle { fill: var(--tone); stroke: var(--card); stroke-width: 1.5 }
text { fill: var(--tone); font-size: 12px; font-weight: 600; text-anchor: middle }
text.run { fill: var(--muted-foreground); font-weight: 400 }

.provisional circle { fill: var(--card); stroke: var(--tone); stroke-width: 2 }
.provisional .stem { stroke-dasharray: 3 3; opacity: 1 }
li.provisional::before { background: none }
