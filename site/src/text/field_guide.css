.guide { --border: var(--rule); font-size: 0.95rem }
.guide :global(td) { white-space: normal }
.guide :global(td:first-child) { font: italic 1.1rem var(--font-serif) }
.guide :global(td:nth-child(3)) { color: var(--primary-text); font-weight: 600 }
