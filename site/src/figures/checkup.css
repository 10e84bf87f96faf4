.panels { display: grid; grid-template-columns: 1fr 1fr; gap: 0.6rem; padding: 0 0.6rem 0.6rem }

.panel {
  display: grid;
  grid-template-rows: auto 1fr auto;
  border: 1px solid color-mix(in srgb, var(--tone) 45%, var(--panel));
  border-radius: 9px;
  background: var(--sky);
  overflow: clip;
  container-type: inline-size;
  transition: border-color 0.4s;
}

.panel :global(.drawing) { font-size: 19px; --dot-width: 4.5 }
.panel :global(.unit) { display: none }
.heading { display: flex; justify-content: space-between; align-items: center; padding: 0.55rem 0.7rem }
.finding { margin: 0; padding: 0.45rem 0.7rem; background: var(--panel); font-size: 0.9rem }

.outcome {
  padding: 0.05rem 0.55rem;
  border-radius: 1rem;
  background: var(--tone);
  color: var(--panel);
  font-size: 0.78rem;
  font-weight: 700;
  transition: background 0.4s;
}

.move { fill: var(--ink); opacity: 0.6 }
.move.still { fill: var(--warn); opacity: 1 }
.move.current { fill: white; opacity: 1 }

/* Beside the tour's words a panel can be narrow though the window isn't. */
@container (max-width: 17rem) {
  .heading { flex-direction: column; align-items: start }
}

@media (max-width: 700px), (max-height: 620px) {
  .panels { gap: 0.3rem; padding: 0 0.3rem 0.3rem }
  .panel :global(.drawing) { font-size: 30px; --dot-width: 2.5 }
  .heading { flex-direction: column; align-items: start; padding: 0.25rem 0.4rem; font-size: 0.78rem }
  .outcome { font-size: 0.68rem }
  .finding { padding: 0.2rem 0.4rem; font-size: 0.72rem }
}

/* These sizes come to over 10 pixels in a window that's 390 wide. The lanes need less, since
   they're drawn at a larger scale and enlarge their own labels. */
@container (max-width: 14rem) {
  .panel :global(.drawing) { font-size: 47px }
  .panel:is(.problem-friction, .problem-wall) :global(.drawing) { font-size: 35px }
  .spare { display: none }
}
