.moves { gap: .35rem }
.moves button { min-height: 2.9rem; padding-inline: .6rem }
.moves .primary { flex: 1; font-size: 1.05rem; font-weight: 700 }
