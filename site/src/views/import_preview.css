.preview { grid-template-columns: minmax(0, 1fr); --gap: 0.5rem; overflow-wrap: anywhere }
.summary { display: flex; flex-wrap: wrap; gap: 0 0.3em; margin: 0 }
summary { font-weight: 600 }
details { border: 0 }
