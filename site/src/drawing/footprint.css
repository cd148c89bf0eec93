.footprint { display: flex; align-items: center; gap: 0.6rem; margin: 0 }
svg { width: 4.5rem; height: 2.5rem; overflow: visible }
rect { vector-effect: non-scaling-stroke }
.gap { fill: none; stroke: #f2f7f0; stroke-dasharray: 3 2 }
.spot { fill: var(--copper); stroke: var(--board) }
figcaption { margin: 0; font-size: 0.8rem; color: #d3e4d8 }
