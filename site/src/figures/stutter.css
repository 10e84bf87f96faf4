.reason { margin: 0; padding: 0 1.25rem 0.9rem; color: var(--warn); font-size: 0.9rem }

.dares {
  display: flex;
  flex-wrap: wrap;
  align-items: center;
  gap: 0.5rem 1.2rem;
  padding: 0.7rem 1.25rem;
  border-top: 1px solid var(--raised);
  color: var(--dim);
  font-size: 0.9rem;
}

.dare { display: inline-flex; align-items: center; gap: 0.35rem; color: var(--chalk) }
.done { color: var(--good) }
.link { color: var(--dim); font-size: 0.8rem; text-decoration: underline }
.small { margin-left: auto }

@media (max-width: 700px) {
  .reason { padding-inline: 1rem }
}
