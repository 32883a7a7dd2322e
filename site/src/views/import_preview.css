.preview { grid-template-columns: minmax(0, 1fr); --gap: 0.5rem; overflow-wrap: anywhere }
.summary { display: flex; flex-wrap: wrap; gap: 0 0.3em; margin: 0 }
summary { font-weight: 600 }
details { border: 0 }
.looks-logged { display: grid; gap: 0.25rem }
.looks-logged > * { margin: 0 }
.looks-logged ul { padding: 0; list-style: none; font-weight: 600 }
