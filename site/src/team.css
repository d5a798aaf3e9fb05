.tally { display: grid; grid-template-columns: auto minmax(0, 1fr); gap: .1rem .75rem; align-items: center }
.tally > :global(.mascot) { grid-row: span 2 }
p { display: flex; justify-content: space-between; gap: .5rem; margin: 0 }
.muted { flex: none; font-size: .9rem }
.share { height: .45rem; border-radius: 1rem; background: var(--muted) }
.share div { height: 100%; border-radius: inherit; background: var(--child-edge); transition: width .4s }
