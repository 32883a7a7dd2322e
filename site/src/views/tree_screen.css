.family { display: grid; grid-template-columns: minmax(0, 1fr) clamp(20rem, 32vw, 23rem); gap: 1rem 1.5rem; align-items: start }
.family > .stack { grid-template-columns: minmax(0, 1fr) }

@media (max-width: 52rem) {
  .family { grid-template-columns: minmax(0, 1fr) }
}
