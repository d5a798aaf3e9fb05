h2, p { margin: 0; overflow-wrap: anywhere }
fieldset { display: flex; flex-flow: row wrap; gap: .4rem; min-width: 0; margin: 0 }
.choice { max-width: 100%; min-height: 2.75rem; white-space: normal; overflow-wrap: anywhere }
.choice[aria-pressed=true] { border-color: var(--primary); background: var(--primary); color: var(--primary-foreground) }
