.in-hand { border: 2px solid var(--primary) }
.held { display: grid; gap: .65rem }
.held + .held { padding-top: .9rem; border-top: 1px solid var(--border) }
