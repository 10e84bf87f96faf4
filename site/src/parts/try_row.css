.tries { padding: 0.6rem 1.25rem 0.7rem }
.choice { display: flex; align-items: center; gap: 0.4rem; margin-bottom: 0.6rem }
p { display: flex; flex: 1; flex-wrap: wrap; align-items: baseline; gap: 0 0.8rem; margin: 0 }
.which { font-variant-numeric: tabular-nums }
.on-top { width: 100%; color: var(--dim); font-size: 0.9em }
button { flex: none; background: var(--raised); touch-action: manipulation }

/* If any try has the note then every try keeps its room, so that choosing one doesn't move the row. */
.on-top:empty::before { content: attr(data-note); visibility: hidden }

.cells { position: relative; display: flex; height: 30px; cursor: pointer; touch-action: pan-y; user-select: none }
.cells i { flex: 1; box-shadow: inset 1px 0 var(--panel), inset -1px 0 var(--panel) }
i { background: var(--shade) }

/* A try that fails has to show, even if it's narrower than a pixel. */
.crowded i { box-shadow: none }
.crowded i:not(.landed) { position: relative }
.crowded i:not(.landed)::after { content: ""; position: absolute; inset: 0 -0.5px; background: inherit }

.landed { --shade: color-mix(in srgb, var(--good) 55%, var(--panel)) }
.missed { --shade: var(--warn) }
.grounded { --shade: #fff3d1 }
.through_ledge { --shade: var(--bad) }
.through_floor { --shade: #d62f5b }

.marker {
  position: absolute;
  inset-block: -4px;
  min-width: 7px;
  border: 2px solid white;
  border-radius: 3px;
  translate: -50%;
}

.legend { display: flex; flex-wrap: wrap; gap: 0 1rem; margin: 0.6rem 0 0; padding: 0; list-style: none }
li { margin: 0; color: var(--dim); font-size: 0.8rem }
li i { display: inline-block; width: 0.7em; height: 0.7em; margin-right: 0.4em }

@media (max-width: 700px) {
  .tries { padding-inline: 1rem }
  .cells { height: 40px }

  /* The words keep two lines, so that choosing a try doesn't move the row. */
  p { font-size: 0.92rem }
  .which { width: 100% }
}
