.combinations { display: grid; gap: 1rem }
.combination { --gap: 1rem; overflow-wrap: anywhere }
h2 a { color: inherit }
.outcome { color: var(--tone) }
.summary { color: var(--muted-foreground) }

.bars { display: grid; gap: 0.5rem; margin: 0 }
.bars > div { display: grid; grid-template-columns: 14rem minmax(0, 1fr) 4rem; gap: 0.25rem 1rem; align-items: center }
.bars dt { font-size: inherit; font-weight: 400 }
.bars dd { margin: 0; text-align: end }
.together dt { color: var(--foreground); font-weight: 600 }

@media (max-width: 40rem) {
  .bars > div { grid-template-columns: minmax(0, 1fr) 4rem }
  .bars dt { grid-column: 1 / -1 }
}
