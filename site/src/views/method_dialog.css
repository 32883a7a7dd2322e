h2 { outline: none }
h3 { margin: 0 0 0.2rem; font-size: 1em }
p { margin: 0 }
