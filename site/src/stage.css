.stage {
  overflow-x: auto;
  border-radius: 14px;
  box-shadow: 0 10px 30px rgb(0 0 0 / 0.35);
}

/* On a phone the street scrolls sideways, so that a bucket stays big enough to pick up. */
svg { display: block; width: 100%; min-width: 860px; max-width: none; user-select: none }
