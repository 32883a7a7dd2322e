form { max-width: none; gap: 0.75rem }
.row { align-items: baseline; column-gap: 1rem }
.advice { color: var(--provisional) }

.fields {
  display: grid;
  grid-template-columns: minmax(0, 2.2fr) minmax(7.5rem, 1fr) minmax(0, 1fr) minmax(0, 1.3fr) auto;
  gap: 0.75rem;
  align-items: end;
}
.fields :global(input), select { width: 100%; min-width: 0 }

@media (max-width: 44rem) {
  .fields { grid-template-columns: minmax(0, 1fr) minmax(0, 1fr) }
  .fields > :first-child { grid-column: 1 / -1 }
}
