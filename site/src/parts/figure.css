figure {
  margin: 0;
  border: 1px solid var(--raised);
  border-radius: 14px;
  background: var(--panel);
  color: var(--chalk);
  box-shadow: 0 18px 40px -24px #171933aa;
  overflow: clip;
}

figcaption {
  display: flex;
  flex-wrap: wrap;
  align-items: baseline;
  gap: 0.2rem 0.7rem;
  margin: 0;
  padding: 0.7rem 1.25rem;
  color: var(--chalk);
  font-size: 1rem;
}

.number { color: var(--dim); font: 0.8rem var(--font-code) }
.number::before { content: "Fig. " }
.hint { margin-left: auto; color: var(--dim); font-size: 0.9rem }

@media (max-width: 700px) {
  figure { margin-inline: -1rem; border-inline: 0; border-radius: 0 }
  figcaption { padding-inline: 1rem }
  .hint { width: 100% }
}
