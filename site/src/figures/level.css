.camera { --dot-width: 4 }
.overview { --dot-width: 0; --trail-width: 1; border-top: 1px solid var(--raised) }
.lens { fill: var(--raised) }
.pole { stroke: var(--good); stroke-width: 2; vector-effect: non-scaling-stroke }
.cloth { fill: var(--good) }

/* Pip is drawn larger here, since the level is seen from further off. */
.runner :global(.pip > g) { scale: 1.3 }
.overview .runner :global(.pip > g) { scale: 2.6 }

/* The overview's flag has to clear its larger Pips. */
.overview :is(.pole, .cloth) { scale: 1.25; stroke-width: 1 }
