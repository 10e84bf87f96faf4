.readouts {
  display: grid;
  grid-template-columns: repeat(4, 1fr);
  gap: 0.7rem 1.25rem;
  margin: 0;
  padding: 0.9rem 1.25rem;
}

dt { color: var(--dim); font-size: 0.85rem; font-weight: 400 }
dd { margin: 0; font-size: 1.15rem; font-variant-numeric: tabular-nums }

@media (max-width: 700px) {
  .readouts { grid-template-columns: 1fr 1fr; gap: 0.7rem 0.5rem; padding-inline: 1rem }
  dd { font-size: 0.92rem }
}
