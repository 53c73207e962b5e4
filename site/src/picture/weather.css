.overcast { transition: opacity 1.2s }
.cleared { opacity: 0.15 }
path { fill: none; stroke-linecap: round }
.rain { stroke: #cfe9fb; stroke-width: 1.8; opacity: 0.8 }
.runoff { stroke: #2fb4ff; stroke-width: 5 }
.splashes { stroke: #ff6f5c; stroke-width: 3 }
.rainbow { stroke-width: 11; opacity: 0.55; animation: appear 1.5s }

@keyframes appear {
  from { opacity: 0 }
}
