.tools { gap: 0 }

/* On a phone the fields run past the window, and a refusal has to show beside any of them. */
.notes { position: sticky; top: 0; z-index: 3; background: var(--panel) }

.fields, .fields > div { display: flex; flex-wrap: wrap; gap: 6px }
.fields { justify-content: space-between; column-gap: 12px; margin-top: 6px }
label { width: max-content; min-width: 4.3rem; gap: 1px; font-size: 0.8rem; white-space: nowrap; color: #a9bac7 }
label.wide { width: 7rem }
label:has(select) { min-width: 5.4rem }
.input { gap: 0; padding-inline: 7px }
input, select { width: 100%; min-width: 0; color: white }
.input input { width: 0; flex: 1; padding: 0 }
label:has(.counted) { width: 5.4rem }
