@import "stet/look";

@palette { color: #4a4fc4; gray: warm }

:root {
  --font-serif: "Iowan Old Style", Charter, "Palatino Linotype", Georgia, "Liberation Serif", serif;
  --font-code: ui-monospace, "SF Mono", Menlo, Consolas, "Liberation Mono", monospace;
  --paper: light-dark(#f8f4ec, #0d0e1a);
  --prose: light-dark(#25233a, #dedcea);
  --aside: light-dark(#5f5b72, #a3a1b8);
  --rule: light-dark(#ddd5c6, #2a2c45);

  /* The figures are night scenes in both themes, so these colors don't change. */
  --panel: #171933;
  --sky: #1e2145;
  --raised: #262a52;
  --edge: #3a3f72;
  --chalk: #f1f0fb;
  --dim: #aeb1d6;
  --good: #7fe3a8;
  --warn: #ffc861;
  --bad: #ff8091;
}

figure { @palette { color: #7f86f0 } }
figure button.small:not(.ghost, .primary), figure .segmented { background: var(--raised) }
figure button[aria-pressed="true"] { background: #4b519a; color: white }

/* Whatever belongs to a machine is drawn in its --ink. */
.machine-gaming { --ink: #62d5ff }
.machine-desk { --ink: #b79cff }
.machine-handheld { --ink: #ffe070 }
.machine-laptop { --ink: #ff9c5e }

.tone-good { --tone: var(--good) }
.tone-warn { --tone: var(--warn) }
.tone-bad { --tone: var(--bad) }
.verdict { color: var(--tone, var(--chalk)); font-weight: 600 }

body { background: var(--paper); color: var(--prose) }
main { max-width: 66rem; margin: 0 auto; padding: 0 1.5rem 5rem }

.prose { max-width: 40rem; margin: 3rem auto 2rem; font: 1.19rem/1.6 var(--font-serif) }
.prose p { margin: 0 0 1em }
.prose h2 { margin: 0 0 0.6em; font: 700 1.9rem/1.15 var(--font-serif); letter-spacing: -0.01em }
.prose code { padding: 0; background: none; font: 0.84em var(--font-code) }
.prose.colophon { margin-top: 4rem; color: var(--aside); font-size: 0.95rem }

pre {
  margin: 0 0 1.2em;
  padding: 0.8rem 1rem;
  border: 0;
  border-left: 3px solid var(--primary-text);
  border-radius: 0 6px 6px 0;
  background: light-dark(#efe9dc, #181a2e);
  font: 0.9rem/1.55 var(--font-code);
  overflow-x: auto;
}

.masthead { padding: 2.2rem 0 1.4rem; text-align: center }
.masthead h1 { margin: 0; font: 700 clamp(2rem, 5.4vw, 3.4rem)/1.05 var(--font-serif); letter-spacing: -0.025em }
.masthead h1 em { color: var(--primary-text) }
.masthead p { max-width: 46rem; margin: 0.7rem auto 0; color: var(--aside); font: 1.2rem/1.45 var(--font-serif) }

/* A drawing's units are centimeters, so its words need more of them on a narrow screen. */
.drawing { display: block; width: 100%; height: auto; font-size: 11px; user-select: none }
.drawing text { fill: var(--dim) }

/* A table takes the color of whatever it's on. */
main tr { --row-background: transparent }
main :is(#same, .guide) th { background: none }

.controls { display: flex; flex-wrap: wrap; align-items: end; gap: 1rem 2rem; padding: 1rem 1.25rem }

@media (max-width: 700px) {
  main { padding-inline: 1rem }
  .prose { font-size: 1.1rem }
  .masthead p { font-size: 1.05rem }
  .drawing { font-size: 21px; --dot-width: 4 }
  .controls { padding-inline: 1rem }
  pre { font-size: 0.78rem }
}
