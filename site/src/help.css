h2 { outline: none }
ul { display: grid; gap: 8px; padding-inline-start: 1.1rem }
b { color: var(--gold) }
