.tools { gap: 0 }
.notes { display: flex; flex-wrap: wrap; gap: 0 20px; margin-bottom: 4px }
.notes p { margin: 0; color: #a9bac7 }
.notes b { color: white }

/* There's always room for a hint's message, so that no control moves when it comes or goes. */
.advice { flex: 1 1 34rem }
.advice [role="status"] { color: var(--gold) }

@media (width < 620px) {
  .advice { min-height: 2lh }
}
