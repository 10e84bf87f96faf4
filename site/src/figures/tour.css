/* The tour is wider than the essay's column, where there's room. */
.tour {
  --overhang: clamp(0rem, 50vw - 34rem, 6rem);
  display: grid;
  grid-template-columns: min(21rem, 35%) minmax(0, 1fr);
  gap: 2.5rem;
  margin: 5rem calc(-1 * var(--overhang)) 0;
}

.pinned { position: sticky; top: max(0.5rem, 50vh - 20rem); grid-area: 1 / 2; align-self: start }
.stops { grid-area: 1 / 1 }
.stop { position: relative; min-height: 75vh; font: 1.15rem/1.55 var(--font-serif) }
.stop:last-child { min-height: 40rem }
.stop > :global(:is(p, h2, h3)) { color: var(--aside); transition: color 0.4s }
.current > :global(:is(p, h2, h3)) { color: var(--prose) }

/* A stop takes over when its trigger is at the middle of the window, which is a little before its
   words get there. The first and last reach further, for a reader who jumps past the tour. */
.trigger { position: absolute; top: calc(-1 * var(--lead, 8vh)); bottom: var(--lead, 8vh); width: 1px }
.stop:first-child .trigger { top: -100vh }
.stop:last-child .trigger { bottom: -60vh }

/* On a narrow screen the figure stays at the top, and the words pass under it. */
@media (max-width: 900px) and (orientation: portrait) {
  .tour { display: block; margin-top: 3rem; --lead: 30vh }
  .pinned { top: 0; z-index: 1; margin-bottom: 1.5rem }
  .pinned :global(.hint) { display: none }
  .stop, .stop:last-child { min-height: 0; padding-bottom: 4rem; font-size: 1.05rem }
}

/* A figure reaches a narrow screen's edges, but not when it's beside the words. */
@media (orientation: landscape) {
  .pinned :global(figure) { margin-inline: 0 }
}

@media (max-height: 620px) and (orientation: landscape) {
  .tour { grid-template-columns: 1fr min(60%, 125vh); gap: 1.5rem }
  .pinned { top: 0; max-height: 100vh; overflow-y: auto }
  .pinned :global(figcaption) { display: none }
  .stop { padding-bottom: 2rem }
}

/* Where nothing is pinned, the passages and their figures make one column. */
.stacked { display: block; max-width: 40rem; margin-inline: auto }
.stacked .stop { min-height: 0; margin-top: 3rem; padding-bottom: 0.5rem }
.stacked .stop > :global(:is(p, h2, h3)) { color: var(--prose) }

@media (max-width: 14rem) {
  .stacked :global(.panels) { grid-template-columns: 100% }
}

/* The gauge takes no room. It's as high as the window is with a phone's bars showing, so scrolling
   doesn't change it. The padding resizes its inside with a window that's wider than the essay. */
.gauge {
  position: relative;
  height: 100svh;
  margin-bottom: -100svh;
  padding-left: 1vw;
  overflow: clip;
  visibility: hidden;
}

/* In the gauge, the figure is where it would be pinned, and a stop is four lines of words. */
.gauge .tour { position: absolute; inset: 0 0 auto; margin-top: 0 }
.gauge .pinned { position: relative; margin-bottom: 0 }
.gauge .stop { height: 4lh; min-height: 0; padding: 0 }
