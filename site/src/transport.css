.transport { display: flex; flex-wrap: wrap; align-items: center; gap: 10px 14px }
.play { width: 6.5rem }
.timeline { flex: 1 1 8rem }
.timeline input { display: block; width: 100%; margin: 0 }
.clock { width: 3.2rem; text-align: end; font-variant-numeric: tabular-nums }

/* The margin is half of the slider's thumb, so that a marker lines up with the thumb's middle. */
.markers { position: relative; margin-inline: 8px }
.markers i { position: absolute; top: -6px; width: 7px; height: 7px; translate: -50%; border-radius: 50%; background: var(--dry) }
.markers .trouble { border-radius: 0; rotate: 45deg; background: var(--trouble) }
