svg { background: var(--sky) }
.drawing text { fill: var(--ink); font-size: 1.2em; font-weight: 600 }

@media (max-width: 700px) {
  .unit { display: none }
}
