label { flex: 1 1 12rem; gap: 0.1rem; margin: 0 }
input { width: 100% }

.caption {
  display: flex;
  justify-content: space-between;
  gap: 1rem;
  color: var(--dim);
  font-size: 0.85rem;
  font-weight: 400;
}

b { color: var(--chalk); font-variant-numeric: tabular-nums }
.rates { padding: 0 1.25rem 0.9rem }

/* The margin is about half of the slider's thumb, so that each stripe is under its rate. */
.stripes { display: flex; height: 12px; margin: 0 5px 0.3rem; gap: 1px }
i { flex: 1; border-radius: 1px; background: var(--tone) }
.tone-good { opacity: 0.4 }
small { color: var(--dim); font-size: 0.8rem }

@media (max-width: 700px) {
  .rates { padding-inline: 1rem }
  .stripes { gap: 0 }
}
