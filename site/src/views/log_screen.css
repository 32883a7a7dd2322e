.log { display: grid; grid-template-columns: 14rem minmax(0, 1fr); gap: 1rem 2rem; align-items: start }
.session { --gap: 1rem }
.empty .row { margin-block-start: 0.75rem }

.sessions { display: grid; gap: 0.25rem }
.starters { display: grid; gap: 0.25rem; margin-block-end: 0.5rem }
.sessions a { display: grid; padding: 0.55rem 0.75rem; border-radius: var(--radius); color: inherit; text-decoration: none; overflow-wrap: anywhere }
.sessions a:hover { background: var(--muted) }
.sessions a[aria-current] { background: color-mix(in srgb, var(--primary) 13%, transparent) }
.sessions small:not(.warning) { color: var(--muted-foreground) }

@media (max-width: 56rem) {
  .log { grid-template-columns: minmax(0, 1fr) }
  .sessions { display: flex; align-items: start; overflow-x: auto }
  .sessions > * { flex: none }
}
