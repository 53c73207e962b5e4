.post { stroke: #a67c3d; stroke-width: 7; stroke-linecap: round }
.post-joints { stroke: #6e4f22; stroke-width: 9; stroke-dasharray: 2 46 }
.cord { fill: none; stroke: var(--stall); stroke-width: 1.8 }
.pulley { fill: var(--cream); stroke: var(--stall); stroke-width: 3 }
.stripe { fill: var(--stall); stroke: var(--ink); stroke-width: 1.2; stroke-linejoin: round }
.stripe.pale, .tin { fill: var(--cream) }
.handle { fill: none; stroke: var(--ink); stroke-width: 1.8 }
.water { fill: #6cc6f5 }
.flap { transition: rotate 0.25s }
.released .flap { rotate: 105deg }
text { font: 700 13px var(--font-sans); fill: var(--ink); text-anchor: middle; letter-spacing: -0.5px }
