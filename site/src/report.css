.report { display: flex; flex-wrap: wrap; align-items: start; gap: 12px }
.incidents { flex: 3 1 32rem }
.ledger { flex: 1 1 24rem; min-width: 0 }
.ledger :global(tr) { --row-background: var(--panel) }
.ledger :global(:is(th, td)) { padding-inline: 4px; background: var(--panel) }
h2 { margin: 0 0 8px; font-size: 1.2rem }
p { margin: 0 0 8px }
ol { margin: 0 -8px; padding: 0; list-style: none }
li { margin: 0 }

li button {
  display: flex;
  flex-wrap: wrap;
  align-items: baseline;
  justify-content: start;
  gap: 2px 12px;
  width: 100%;
  padding: 5px 8px;
  border-radius: 8px;
  text-align: start;
  color: #a9bac7;
}

li button:hover { background: rgb(255 255 255 / 0.07) }
li .trouble { color: white }
.when { width: 2.8rem; font-variant-numeric: tabular-nums; color: #a9bac7 }
.headline { width: 5.6rem; font-weight: 700; color: var(--dry) }
.trouble .headline { color: var(--trouble) }
.sentence { flex: 1 1 16rem }
.dry { color: var(--dry) }
.wet { color: var(--wet) }
