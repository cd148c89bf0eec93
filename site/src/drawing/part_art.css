.part-art { filter: drop-shadow(0 1.5px 1px rgb(0 0 0 / 0.4)) }
.lead { stroke: #cfd4d9; stroke-width: 3; stroke-linecap: round }
.pad { fill: #d5d9de }
.carbon-film { fill: #e6c998 }
.metal-film { fill: #8ec5e8 }
.thick-film { fill: #17181a }
.ceramic { fill: #b98b5a }
.disc { fill: #e39a45 }
.box { fill: #b9322b }
.can { fill: #1b2650; stroke: #8793bb; stroke-width: 0.8 }
.stripe { fill: #b9c2dc }
.shine { fill: white; opacity: 0.3 }

.print {
  font-family: var(--mono);
  font-weight: 700;
  text-anchor: middle;
  dominant-baseline: central;
  fill: white;
}

.print.dark-ink { fill: #2b1a08 }
