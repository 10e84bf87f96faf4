.results {
  display: grid;
  grid-template-columns: repeat(4, 1fr);
  gap: 0.9rem 1.25rem;
  margin: 0;
  padding: 1rem 1.25rem;
  list-style: none;
}

li { margin: 0; padding-left: 0.75rem; border-left: 3px solid var(--ink); line-height: 1.4 }
.machine, .detail { color: var(--dim); font-size: 0.85rem }
b { color: var(--ink); font-size: 1rem }

@media (max-width: 700px) {
  .results { grid-template-columns: 1fr 1fr; gap: 0.9rem 0.5rem; padding-inline: 1rem }
  .machine, .detail { font-size: 0.78rem }
  b, .verdict { font-size: 0.88rem }
}
