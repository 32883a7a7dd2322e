.hero {
  display: grid;
  grid-template-columns: minmax(0, 5fr) minmax(0, 6fr);
  gap: 1.5rem 3rem;
  align-items: center;
  padding: clamp(1.25rem, 3vw, 2.5rem);
  border-radius: 16px;
  background: radial-gradient(90% 120% at 80% 60%, #14384a, #0a1820);
  color: var(--foreground);
  print-color-adjust: exact;
}

.branch { margin-block-start: 2rem }

@media (max-width: 56rem) {
  .hero { grid-template-columns: minmax(0, 1fr) }
}
