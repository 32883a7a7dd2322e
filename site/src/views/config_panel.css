.panel { --gap: 0.75rem; overflow-wrap: anywhere }
h2 { font-size: 1.25rem }
h3 { margin-block-start: 0.25rem; font-size: 0.875rem }
.badge { vertical-align: 0.15em }

.gains { display: grid; margin: 0; gap: 0 }
.gains > div { display: grid; grid-template-columns: 1fr auto 7.5rem; gap: 0.5rem; align-items: baseline; padding-block: 0.4rem; border-block-end: 1px solid var(--border) }
.gains dt { font-weight: 400 }
.gains dd { margin: 0; text-align: end }

.samples { display: flex; flex-wrap: wrap; gap: 0.25rem 1.25rem; margin: 0; padding: 0; list-style: none; font-variant-numeric: tabular-nums }
.samples li { margin: 0 }
