.overview { display: none; width: min(100%, 19rem); margin: 8px auto 0; border-radius: 8px; background: #cdd9d6; cursor: pointer }

/* That's the least width of the large picture (stage.stet). */
@container theater (width < 860px) {
  .overview { display: block }
}

.road { fill: #9c4f2e }
.fixture { fill: #47657a; stroke: #47657a; stroke-width: 6 }
.pitch { fill: var(--stall); stroke: var(--stall); stroke-width: 8 }
.goods { stroke: none }
.pole { stroke: #a67c3d }

/* It marks what the large picture shows, which is as many pixels as the theater is wide. */
.window { width: calc(100cqw * var(--scale)); fill: none; stroke: var(--gold); stroke-width: 16 }
