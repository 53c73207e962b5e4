.inked { stroke: var(--ink); stroke-width: 1.5; stroke-linejoin: round }
.soaked { filter: brightness(0.75) saturate(0.6) }
.cloth { fill: var(--stall) }
.print { fill: none; stroke: var(--cream); stroke-width: 2; stroke-linecap: round; opacity: 0.85 }
.legs { fill: none; stroke: #5d3d26; stroke-width: 6 }
.skin { fill: #875536 }
.arms { fill: none; stroke: #875536; stroke-width: 8; stroke-linecap: round; stroke-linejoin: round }
.face { fill: none; stroke: #1f120b; stroke-width: 2.4; stroke-linecap: round }

.nameplate { font: 16px var(--font-sans); fill: #ffe9cf; text-anchor: middle }
.nameplate rect { fill: var(--wet) }
.name { font-size: 19px; font-weight: 700; fill: var(--cream) }
.dry { fill: #c9f7cf }
.wet { fill: #0b2c45; font-weight: 700 }
