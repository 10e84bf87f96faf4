.bench { display: grid; grid-template-columns: 22rem minmax(0, 1fr); border-top: 1px solid var(--raised) }
.case { border-right: 1px solid var(--raised) }
.case :global(.switches) { border-top: 1px solid var(--raised) }

.findings :global(.readouts) { grid-template-columns: 1fr 1fr 1.2fr; border-top: 1px solid var(--raised) }
.findings :global(dd) { font-size: 1rem; line-height: 1.35 }

.dropped { color: var(--dim); font-size: 0.9em }

.conclusion {
  display: flex;
  flex-wrap: wrap;
  grid-column: 1 / -1;
  align-items: center;
  gap: 0.6rem 1.25rem;
  padding: 0.9rem 1.25rem;
  border-top: 1px solid var(--raised);
  background: var(--sky);
}

.advice { flex: 1 1 0 }
.advice p { margin: 0; font: 700 1.45rem/1.3 var(--font-serif) }
small { color: var(--dim); font-size: 0.8rem }

.unread { margin: 0; padding: 0 1.25rem 0.7rem; color: var(--warn); font-size: 0.9rem }

/* This holds the results' room. A page that shrank would scroll the field that's being typed in. */
.blank {
  min-height: 47rem;
  margin: 0;
  padding: 3rem 1.25rem;
  background: var(--sky);
  color: var(--dim);
  text-align: center;
}

@media (min-width: 901px) {
  .case :global(.switches) { flex-direction: column; gap: 0.7rem; padding-block: 1rem }
}

@media (max-width: 900px) {
  .bench { grid-template-columns: 100% }
  .case { border: 0 }
}

@media (max-width: 700px) {
  .findings :global(.readouts) { grid-template-columns: 1fr 1fr }
  .findings :global(.readouts > :last-child) { grid-column: 1 / -1 }
  .findings :global(dd) { font-size: 0.92rem }
  .conclusion, .unread { padding-inline: 1rem }
  .advice { flex-basis: 100% }
  .advice p { font-size: 1.25rem }
}
