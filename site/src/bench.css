.tools { gap: 0 }
.amounts { justify-content: end; gap: 0 20px; margin-bottom: 4px }
.amounts p { margin: 0; color: #a9bac7 }
.amounts b { color: white }

@media (width < 720px) {
  .amounts { justify-content: start }
}
