@import "stet/look";

@palette { color: #2340b0; gray: warm }

/* Strokes that all the drawings share. */
.line, .fold { fill: none; stroke-linecap: round; stroke-linejoin: round }
.fold { stroke: rgb(15 12 40 / 0.3); stroke-width: 1.1 }

/* A fresco begins as a drawing in red earth on bare plaster. */
.sketch :is(path, circle, ellipse, rect) { fill: #efe2c6; stroke: #b9765a; stroke-width: 0.8 }
.sketch :is(.line, .fold) { fill: none }
.glow { opacity: 0.6 }
