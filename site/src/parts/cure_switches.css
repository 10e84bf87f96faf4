.switches { display: flex; flex-wrap: wrap; gap: 0.4rem 1.6rem; padding: 0.75rem 1.25rem }
label { margin: 0; white-space: nowrap }

@media (max-width: 700px) {
  .switches { justify-content: space-between; gap: 0.4rem; padding: 0.5rem 0.75rem }
  label { gap: 0.3rem; font-size: 0.8rem }
}
