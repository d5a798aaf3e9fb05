.cannot-win { border: 2px solid var(--gold) }
p { display: flex; align-items: center; gap: .75rem; overflow-wrap: anywhere }
small { display: block; color: var(--muted-foreground); font-size: .875rem }
