.tools { gap: 0 }
