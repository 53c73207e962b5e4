.callout { fill: var(--dry); stroke: var(--dry) }
.trouble { fill: var(--trouble); stroke: var(--trouble) }
circle { fill: none; stroke-width: 4 }
rect { stroke: var(--ink); stroke-width: 1.5 }
text { font: 700 16px var(--font-sans); fill: var(--ink); stroke: none; text-anchor: middle }

@media (prefers-reduced-motion: no-preference) {
  circle { animation: close-in 0.35s ease-out }
}

@keyframes close-in {
  from { scale: 3; opacity: 0 }
}
