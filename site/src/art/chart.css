.chart { display: block; width: 100% }
.axis { fill: #65573f; font-size: 13px }
.frame rect { fill: none; stroke: var(--ribbon); stroke-width: 2.2; filter: drop-shadow(0 0 0.7px #3a2c22) }
.town rect { stroke-dasharray: 9 3; filter: drop-shadow(0 0 0.6px black) drop-shadow(0 0 0.6px black) }
.frame circle { fill: var(--ribbon); stroke: rgb(0 0 0 / 0.45) }
.frame text, .dot text { font-size: 11.5px; font-weight: bold; text-anchor: middle; dominant-baseline: central }
.dot { transition: translate 0.5s, opacity 0.3s }
.dot circle { stroke: white; stroke-width: 2; filter: drop-shadow(0 1px 1.5px rgb(0 0 0 / 0.55)) }
.dot text { fill: white }
.dot .on-pale { fill: #10142e }
.faint { opacity: 0.55 }
.thread { stroke: white; stroke-width: 1.5; stroke-dasharray: 3 3 }
.marker { stroke: #ffd045; stroke-width: 3; filter: drop-shadow(0 0 1.5px black) }
.inside circle { fill: #2f6b2a }
.inside path { stroke: white; stroke-width: 2.2 }
