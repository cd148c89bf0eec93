.board { display: block; width: 100%; max-width: 22rem; overflow: visible }
.copper { fill: none; stroke: var(--copper); stroke-width: 3.5; stroke-linejoin: round }
.terminal { fill: #07261b; stroke: var(--copper); stroke-width: 4 }
text { font-size: 13px; text-anchor: middle; fill: #f2f7f0 }
.label { font-family: var(--mono); font-weight: 700; fill: var(--sticker) }
