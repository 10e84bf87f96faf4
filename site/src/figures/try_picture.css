svg { --dot-width: 5 }
svg :global(.pip > g) { scale: var(--zoom) }

/* A ledge may be far thinner than a pixel. */
svg :global(.turf) { stroke: #6067ad; stroke-width: 1; vector-effect: non-scaling-stroke }

.long, .dashes { fill: none; stroke-linecap: round; stroke-linejoin: round; vector-effect: non-scaling-stroke }
.long { stroke: var(--warn); stroke-width: 16; opacity: 0.45 }
.dashes { stroke: white; stroke-width: 1.5; stroke-dasharray: 4 4 }

.key text { dominant-baseline: central }
.key .long { stroke-width: 10 }
.second { translate: 0 1.4em }

@media (max-width: 700px) {
  svg { --dot-width: 3.5; font-size: 18px }
  .long { stroke-width: 12 }
  .key .long { stroke-width: 7 }
}
