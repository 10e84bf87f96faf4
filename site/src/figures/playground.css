.level.playing { cursor: pointer; touch-action: manipulation }
.waiting { opacity: 0.35 }

.buttons { display: flex; flex-wrap: wrap; align-items: center; gap: 0 0.6rem; padding: 0.4rem 0 0 1.25rem }
button { min-width: 8.5rem; touch-action: manipulation }
button:not(.primary) { background: var(--raised) }
.end { margin-left: auto }

@media (max-width: 700px) {
  .buttons { padding: 0.7rem 1rem 0 }
  button { flex: 1; min-height: 3rem }
  .end { width: 100% }
}
