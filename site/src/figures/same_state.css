.controls { padding-top: 0 }
.states { margin: 0 0.6rem 1rem; --border: var(--raised); --muted: var(--raised) }
.states :global(:is(td, th):last-child) { padding-right: 0.75rem }
.states :global(td) { white-space: nowrap }
.states :global(td:nth-child(n + 2)) { font-family: var(--font-code) }
.states :global(td:nth-child(n + 4)) { background: #7fe3a814; color: var(--good) }

@media (max-width: 700px) {
  .states { margin-inline: 0.4rem; font-size: 0.8rem }
  .states :global(td:nth-child(n + 4)) { background: none }
}
