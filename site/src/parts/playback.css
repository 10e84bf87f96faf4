.transport {
  display: flex;
  flex-wrap: wrap;
  align-items: center;
  gap: 0.75rem;
  padding: 0.4rem 1.25rem 0.4rem 0.75rem;
  border-block: 1px solid var(--raised);
}

input { flex: 1; min-width: 0; accent-color: var(--dim) }
.time { color: var(--dim); font: 0.85rem var(--font-code); white-space: nowrap }
