.simulated { background: #62d5ff }
.carried { background: white }
.dropped { background: repeating-linear-gradient(135deg, var(--bad) 0 3px, #7d3a55 3px 6px) }

.steps { position: relative; display: flex; height: 18px; margin-top: 8px }
.steps i { flex: none; box-shadow: inset 1px 0 var(--panel) }
.steps .carried, .to-come { position: absolute; inset-block: 0 }
.to-come { right: 0; background: #171933b0 }

.sum { display: grid; grid-template-columns: repeat(4, 1fr); gap: 0; margin: 0; padding: 0.8rem 1.25rem 0 }
.sum div { position: relative; text-align: center }
.sum div + div::before { content: "+"; position: absolute; bottom: 0; left: -0.3em; color: var(--dim); font-size: 1.3rem }
.sum div:nth-child(2)::before { content: "=" }
dt { color: var(--dim); font-size: 0.85rem; font-weight: 400 }
dt i { display: inline-block; width: 0.7em; height: 0.7em; margin-right: 0.4em }
dd { margin: 0; font: 600 1.3rem/1.5 var(--font-code) }

.story { margin: 0.5rem 1.25rem 0; color: var(--dim); font-size: 0.9rem; text-align: center }

@media (max-width: 700px) {
  .sum { padding-inline: 0.25rem }
  .sum div + div::before, dd { font-size: 0.8rem }
  dt { font-size: 0.72rem }
  .story { min-height: 4.5em }
}
