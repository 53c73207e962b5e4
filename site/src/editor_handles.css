.holds { position: absolute; inset: 0; overflow: clip }
.add { text-transform: capitalize; touch-action: none }

.holds .hold-whole {
  width: calc(var(--width) + 4px);
  height: max(var(--height) + 8px, 26px);
  border: 2px dashed rgb(255 255 255 / 0.85);
  border-radius: 8px;
  cursor: grab;
}

.falls { transform: skewY(5.7deg) }
.rises { transform: skewY(-5.7deg) }
.holds .hold-whole:hover { background: rgb(255 255 255 / 0.2) }
.holds .hold-whole:active { cursor: grabbing }
.holds .hold-whole.chosen { z-index: 1; border: 2px solid var(--gold); box-shadow: 0 0 0 1.5px var(--ink) }

/* The other handles lie outside the thing, so that even the smallest can be picked up whole. They
   show only for the chosen thing, but Tab reaches them all. */
.holds button:not(.hold-whole) {
  z-index: 2;
  left: clamp(13px, var(--x) + var(--outward, 0px), 100% - 13px);
  width: 26px;
  height: 26px;
  border: 4px solid transparent;
  border-radius: 50%;
  background: var(--gold) padding-box;
  box-shadow: inset 0 0 0 2px var(--ink);
  cursor: ew-resize;
}

.holds button:not(.hold-whole, .chosen) { opacity: 0; pointer-events: none }
.hold-left_end { --outward: -11px }
.hold-right_end { --outward: 11px }
.holds button.hold-post_top { cursor: ns-resize }

.holds.refused .hold-whole.chosen { border-color: #d6150a; background: rgb(214 21 10 / 0.3) }
