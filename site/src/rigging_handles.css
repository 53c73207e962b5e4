.handles { position: absolute; inset: 0; overflow: clip }

button {
  width: max(3%, 30px);
  aspect-ratio: 1;
  border-radius: 50%;
  cursor: grab;
}

button:active { cursor: grabbing }
button:hover { background: rgb(255 255 255 / 0.25) }
.chosen { z-index: 1; box-shadow: 0 0 0 2px white, 0 0 10px 2px var(--stall) }

.grip-bucket { width: max(3.6%, 30px) }

/* A tip is often just above a bucket, so it's smaller and lies on top. */
.grip-tip { z-index: 2; width: max(2.2%, 24px) }

.grip-tip::after {
  content: "";
  position: absolute;
  inset: 18%;
  border: 3px solid var(--stall);
  border-radius: 50%;
  background: white;
}
