@import "stet/look";

@palette { color: #1c36ad; gray: warm }

:root {
  --font-sans: "Iowan Old Style", "Palatino Linotype", Palatino, "Liberation Serif", serif;
  --font-heading: var(--font-sans);
  --font-size: 1rem;
  --radius: 8px;
  --plaster: #efe4cc;
  --paper: #fcf8ee;
  --gold: #d5a93c;
  --wood: #7b4f2e;
}

body, .light { min-height: 100dvh; background: var(--plaster) }
.light { --background: var(--paper); --secondary: #eadfc5 }
h1, h2, h3, p, dd, figure { margin: 0 }
h2 { font-size: 1.45rem }
h3 { font-size: 1.02rem }
ul, ol { margin: 0; padding: 0; list-style: none }
li { margin: 0 }
.wall, .rock, .portrait { display: block; width: 100%; height: auto }
.artwork > svg { display: block; width: 100%; height: 100% }
.wall { border-radius: var(--radius) }
.portrait { border-radius: 50% }

/* The rooms share this layout: a scene and a chart side by side, with readings under them. */
.halves { display: grid; grid-template-columns: repeat(auto-fit, minmax(min(18rem, 100%), 1fr)); gap: 0.75rem 1.25rem; margin-bottom: 0.75rem }
.scene { display: block; width: 100%; border-radius: var(--radius); cursor: pointer; touch-action: manipulation; user-select: none }
.readings { display: flex; justify-content: space-between; gap: 0.5rem; margin: 0.4rem 0 0 }
.readings dt, figcaption { font-size: 0.88rem; color: var(--muted-foreground) }
.readings dd { font-size: 1.2rem; font-weight: 600; line-height: 1.2 }
.halves figcaption { margin-top: 0.4rem; padding-inline: 6% 4% }
.advice { flex: 1 1 14rem; font-style: italic }
.with-emblem { display: grid; grid-template-columns: 4.25rem 1fr; align-items: center; gap: 0.75rem }

/* With large text on a phone, a long word doesn't fit beside the emblem. */
@media (width < 20rem) {
  .with-emblem { grid-template-columns: 1fr }
  .with-emblem > :first-child { width: 4.25rem }
}

/* An order has the same color on its card as on the chart. */
.ribbon-0 { --ribbon: #ffd045 }
.ribbon-1 { --ribbon: #ff8a66 }
.ribbon-2 { --ribbon: #8fdc74 }
.ribbon-3 { --ribbon: #ffa9dd }
.ribbon-4 { --ribbon: #fff6d8 }
.ribbon-5 { --ribbon: #7fe9dc }

/* Strokes that all the drawings share. */
.line, .fold { fill: none; stroke-linecap: round; stroke-linejoin: round }
.fold { stroke: rgb(15 12 40 / 0.3); stroke-width: 1.1 }

/* A fresco begins as a drawing in red earth on bare plaster. */
.sketch :is(path, circle, ellipse, rect) { fill: #efe2c6; stroke: #b9765a; stroke-width: 1 }
.sketch :is(.line, .fold) { fill: none }
.glow { opacity: 0.6 }

@keyframes arrive {
  from { opacity: 0; translate: 0 -6px }
}

@media (prefers-reduced-motion: reduce) {
  * { animation: none !important; transition: none !important }
}
