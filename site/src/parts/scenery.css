.sky { fill: var(--sky) }
.hills { fill: #252957 }
.solid { fill: #454b85 }
.turf { fill: #6067ad }
.goal { fill: var(--good); stroke: var(--good); stroke-width: 1.5; stroke-linejoin: round }

.stars, .curve, .trail, .dots, .skipping, .legs, .eyes {
  fill: none;
  stroke-linecap: round;
  stroke-linejoin: round;
}

.curve, .trail, .dots, .skipping, .skip { vector-effect: non-scaling-stroke }
.stars { stroke: #575c99; stroke-width: 2 }
.curve { stroke: white; stroke-width: 1.5; stroke-dasharray: 5 5 }
.trail { stroke: var(--ink); stroke-width: var(--trail-width, 1.5); opacity: 0.75 }
.dots { stroke: var(--ink); stroke-width: var(--dot-width, 6.5) }
.dots.dense { stroke-width: calc(var(--dot-width, 6.5) * 0.55) }
.skipping { stroke: var(--bad); stroke-width: 3 }
.skip { fill: #ff809133; stroke: var(--bad); stroke-width: 2 }

.body { fill: var(--ink); stroke: var(--panel); stroke-width: 1.2 }
.legs { stroke: var(--ink); stroke-width: 3 }
.eyes { stroke: var(--panel); stroke-width: 2.6 }

@media (max-width: 700px) {
  .curve { stroke-width: 1; stroke-dasharray: 3 3 }
}
