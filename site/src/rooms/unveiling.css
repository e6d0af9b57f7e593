.unveiling { width: 36rem; background: var(--paper) }
h2 { text-align: center }
.picture { display: block; align-self: center; width: 100%; margin-inline: auto }
.picture :global([data-picture="madonna"]) { max-width: 19rem; margin-inline: auto }
button { align-self: center; margin-inline: auto }
.thanks { font-style: italic }
.fresh-sky :global(.sky), .fresh-robe :global(.robe) { animation: paint 1.8s 0.2s backwards }

@keyframes paint {
  from { fill: #efe2c6 }
}
