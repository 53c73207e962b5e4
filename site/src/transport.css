.transport { display: flex; flex-wrap: wrap; align-items: center; gap: 10px 14px }
.play { width: 6.5rem }
.timeline { flex: 1 1 12rem }
.timeline input { display: block; width: 100%; margin: 0 }
.clock { width: 3.2rem; text-align: end; font-variant-numeric: tabular-nums }
