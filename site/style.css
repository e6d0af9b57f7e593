@import "stet/look";

@palette { color: #1c36ad; gray: warm }

:root {
  --font-sans: "Iowan Old Style", "Palatino Linotype", Palatino, "Liberation Serif", serif;
  --font-heading: var(--font-sans);
  --font-size: 1rem;
  --radius: 8px;
  --plaster: #efe4cc;
  --paper: #fcf8ee;
  --gold: #d5a93c;
  --wood: #7b4f2e;
}

body, .light { min-height: 100dvh; background: var(--plaster) }
h1, h2, h3, p, dd, figure { margin: 0 }
h2 { font-size: 1.45rem }
h3 { font-size: 1.02rem }
ul, ol { margin: 0; padding: 0; list-style: none }
li { margin: 0 }
.wall, .rock { display: block; width: 100%; height: auto }

/* Strokes that all the drawings share. */
.line, .fold { fill: none; stroke-linecap: round; stroke-linejoin: round }
.fold { stroke: rgb(15 12 40 / 0.3); stroke-width: 1.1 }

/* A fresco begins as a drawing in red earth on bare plaster. */
.sketch :is(path, circle, ellipse, rect) { fill: #efe2c6; stroke: #b9765a; stroke-width: 1 }
.sketch :is(.line, .fold) { fill: none }
.glow { opacity: 0.6 }

@keyframes arrive {
  from { opacity: 0; translate: 0 -6px }
}

@media (prefers-reduced-motion: reduce) {
  * { animation: none !important; transition: none !important }
}
