.retests { display: grid; gap: 0.6rem; margin: 0; padding: 0; list-style: none; max-width: none }
li { display: grid; grid-template-columns: 2rem minmax(0, 1fr) auto 8rem; gap: 0.5rem 1.25rem; align-items: center; margin: 0; padding-block: 0.9rem; max-width: none }
.rank { font-size: 1.6rem; font-weight: 300; color: var(--muted-foreground); text-align: center }
.about { display: grid; gap: 0.15rem; overflow-wrap: anywhere }
h2 a { color: inherit }
.stake { display: grid; text-align: end }
.stake strong { font-size: 1.25rem; font-variant-numeric: tabular-nums }

@media (max-width: 40rem) {
  li { grid-template-columns: 1.25rem minmax(0, 1fr) auto; column-gap: 0.75rem }
  .about { grid-column: 2 / -1 }
  .stake { grid-column: 2; text-align: start }
}
