.pictures { display: grid; grid-template-columns: 700fr 250fr; background: var(--sky) }
.chart { background: #1a1d3c; font-size: 12px }
.grid { stroke: var(--edge) }
.speed { fill: none; stroke: var(--ink); stroke-width: 2; stroke-linejoin: round }

@media (max-width: 700px) {
  .pictures { grid-template-columns: 1fr }
  .chart { height: 14rem; font-size: 15px }
}
