.preview { grid-template-columns: minmax(0, 1fr); overflow-wrap: anywhere }
.preview .stack { --gap: 0.5rem }
h3, p { margin: 0 }
