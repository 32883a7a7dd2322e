.parts { display: flex; flex-wrap: wrap; gap: 0.3rem; margin: 0; padding: 0; list-style: none }
.parts li { margin: 0; padding: 0.1rem 0.5rem; border-radius: 5px; background: var(--muted); font-size: 0.82rem; overflow-wrap: anywhere }
.parts .fitted { background: color-mix(in srgb, var(--primary) 16%, transparent); font-weight: 600 }
.parts .removed { background: none; box-shadow: inset 0 0 0 1px var(--border); color: var(--muted-foreground) }
del { color: inherit; background: none }

.field { display: grid; gap: 0.35rem }
