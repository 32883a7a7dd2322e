.columns { --gap: 1rem; align-items: stretch }
.card { --gap: 0.5rem; align-content: start }
