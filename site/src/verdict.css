.verdict {
  display: flex;
  flex-wrap: wrap;
  align-items: center;
  justify-content: center;
  gap: 6px 18px;
  padding: 8px 22px;
  border-radius: 14px;
  background: var(--panel);
  box-shadow: 0 6px 20px rgb(0 0 0 / 0.35);
  text-align: center;
}

h2 { margin: 0; font: 700 1.35rem/1.25 var(--font-heading); color: var(--cream) }
p { margin: 0; color: #c3d0d9 }

.stars { display: inline-flex; font-size: 0.75em; color: #5d7080 }
.stars span { display: flex }
.stars :global(svg) { width: 1em; height: 1em }
.verdict .stars { font-size: 1.9rem }
.earned { color: var(--gold) }
.earned :global(svg) { fill: currentColor }
