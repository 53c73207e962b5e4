.dials { display: flex; flex-wrap: wrap; gap: 14px 40px; margin-top: 10px }
.group { flex: 2 1 20rem; display: flex; flex-wrap: wrap; align-content: start; gap: 2px 18px }
.awning-dials { flex: 3 1 24rem }
.slider { flex: 1 1 7.5rem; display: flex; flex-wrap: wrap; justify-content: space-between }
.slider input { width: 100%; margin: 0; --primary: var(--stall); --primary-text: var(--stall) }
.reading { font-weight: 700; font-variant-numeric: tabular-nums }
.note { flex-basis: 100%; margin: 0; color: #a9bac7 }
