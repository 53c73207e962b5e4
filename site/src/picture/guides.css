.planned { fill: var(--stall); stroke: var(--stall); stroke-width: 1.5; fill-opacity: 0.45 }
.planned .pale { fill: white; fill-opacity: 0.65 }

.drip { fill: none; stroke: #0b6fc2; stroke-width: 4; stroke-linecap: round; stroke-linejoin: round }
.fall { stroke-dasharray: 0.1 8 }
.on-road { opacity: 0.6 }
.on-goods { stroke: #d6150a }

.cord-range { fill: white; fill-opacity: 0.18; stroke: var(--stall); stroke-width: 2; stroke-dasharray: 8 6 }
