button {
  position: absolute;
  left: var(--x);
  min-width: 0;
  min-height: 0;
  padding: 0;
  translate: -50% -50%;
  touch-action: none;
}

button:focus-visible { outline: 3px solid var(--ink) }
