.answer { display: grid; gap: 0.75rem; align-content: center }
h1 { font-size: clamp(1.7rem, 3.4vw, 2.5rem); line-height: 1.1; letter-spacing: -0.02em }
.question { font-size: 0.9rem; font-weight: 600; color: var(--primary-text) }
.explanation { font-size: 1.05rem; color: var(--muted-foreground) }
.later, .waiting { font-size: 0.875rem; color: var(--provisional) }

.totals { --track-height: 0.9rem; display: grid; gap: 0.9rem; margin: 0.75rem 0 0 }
.totals > div { display: grid; grid-template-columns: 1fr auto; gap: 0.3rem 1rem; align-items: baseline }
dt { font-weight: 400; color: var(--foreground) }
dd { margin: 0 }
dd.figure { font-size: 1.25rem }
dd:last-child { grid-column: 1 / -1 }
