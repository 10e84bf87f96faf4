.fields { display: grid; gap: 1rem; padding: 1rem 1.25rem }

.entry {
  display: grid;
  grid-template: "label input" "range input" 1fr / 1fr 7.2rem;
  align-content: start;
  column-gap: 0.6rem;
}

label { grid-area: label; margin: 0; font-size: 0.85rem; font-weight: 500; line-height: 1.25 }
small { grid-area: range; margin: 0; color: var(--dim); font-size: 0.75rem; line-height: 1.35 }
.input { grid-area: input; align-self: start; border-color: var(--edge); background: var(--sky) }
.input span { color: var(--dim); font-size: 0.8rem }

/* A phone zooms in on a field whose text is under 16 pixels. */
input { width: 100%; min-width: 0; font: 600 1rem var(--font-code) }

.bad small { color: var(--bad) }
.bad .input { border-color: var(--bad) }

@media (max-width: 900px) {
  .fields { grid-template-columns: repeat(3, 1fr) }
  .entry { grid-template: "label" "input" "range" / 100%; row-gap: 0.2rem }
  label { font-size: 0.8rem }
}

@media (max-width: 700px) {
  .fields { grid-template-columns: 1fr 1fr; gap: 0.75rem; padding-inline: 1rem }
  .entry:last-child:nth-child(odd) { grid-column: 1 / -1 }
}
