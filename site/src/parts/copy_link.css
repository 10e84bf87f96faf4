.copied { color: var(--good); font-size: 0.85rem }
.by-hand { width: 100%; margin: 0; color: var(--dim); font-size: 0.85rem }

code {
  display: block;
  margin-top: 0.3rem;
  padding: 0.5rem 0.7rem;
  background: var(--panel);
  color: var(--chalk);
  font: 0.8rem/1.5 var(--font-code);
  word-break: break-all;
  user-select: all;
}

/* The button is on the left here, and its news comes after it so as not to move it. */
@media (max-width: 700px) {
  button { min-height: 2.75rem }
  .copied, .by-hand { order: 1 }
}
