.own-streets { position: relative; display: flex; align-items: center; gap: 4px; margin-bottom: -6px; padding: 3px; overflow-x: auto }
h2 { flex: none; margin: 0 10px 0 -3px; font-size: 1rem; color: var(--gold) }
button { flex: none; flex-direction: column; align-items: start; gap: 0; height: auto; padding-block: 3px; line-height: 1.2 }
button[aria-current] { background: var(--panel); box-shadow: inset 0 -2px var(--gold); color: white }
.name { white-space: pre }
small { display: flex; align-items: center; gap: 6px; font-weight: 400; color: #a9bac7 }
.alert { margin: 6px 0 0 }
