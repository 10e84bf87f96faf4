.stutter { fill: var(--warn); opacity: 0.1 }
.threads { stroke: #7f86cc; stroke-width: 1; opacity: 0.25; vector-effect: non-scaling-stroke }
