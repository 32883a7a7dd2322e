.note { display: block; color: var(--muted-foreground) }
.struck { text-decoration: line-through; color: var(--muted-foreground) }
.figure.warning { color: var(--provisional) }
.status.reference { color: var(--reference) }
