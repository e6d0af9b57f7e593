.powder { transition: fill 0.5s, opacity 0.5s }
.lumps { stroke: rgb(10 12 48 / 0.35); stroke-width: 0.7; animation: crumble 0.35s }
.calcite { fill: #dcd8cf }
.turning { animation: turn 0.5s linear }

@keyframes crumble {
  25% { translate: -3px 1px }
  60% { translate: 2px -2px }
}

@keyframes turn {
  15% { translate: -20px 20px }
  32% { translate: -66px 24px }
  50% { translate: -104px 2px }
  68% { translate: -70px -22px }
  85% { translate: -22px -18px }
}
