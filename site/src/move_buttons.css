.moves { gap: .5rem }
.moves button { min-height: 2.9rem }
.moves .primary { flex: 1; font-size: 1.05rem; font-weight: 700 }
