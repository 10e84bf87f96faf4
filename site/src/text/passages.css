h2, h3 { margin: 0 0 0.6em; font: 700 1.9rem/1.15 var(--font-serif) }
h3 { font-size: 1.5rem }
p { margin: 0 0 1em }
