.solid { stroke: var(--ink); stroke-width: 2; stroke-linejoin: round }
.roof { fill: #b5532f }
.gutter { fill: #5f8fa8 }
.sign { fill: #fff3c9 }
.opening { fill: #2f6f6a; stroke: #fdf6e6; stroke-width: 4 }
.prop { fill: none; stroke: #857463; stroke-width: 3; opacity: 0.7 }
.chain { stroke: #5c4c40; stroke-width: 2; stroke-dasharray: 4 2 }
text { font: 800 18px var(--font-sans); fill: #b3261e; text-anchor: middle }
