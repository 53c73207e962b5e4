.tools { gap: 0 }
.canvas-used { margin: 0; color: #a9bac7 }
.canvas-used b { color: white }
