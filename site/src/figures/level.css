.camera { --dot-width: 4 }
.overview { --dot-width: 0; --trail-width: 1; border-top: 1px solid var(--raised) }
.lens { fill: var(--raised) }

/* Pip is drawn larger here, since the level is seen from further off. */
.runner :global(.pip > g) { scale: 1.3 }
.overview .runner :global(.pip > g) { scale: 2.6 }
