.finish { display: flex; align-items: center; justify-content: start; gap: .75rem; margin: -.2rem -.5rem; padding: .3rem .5rem; border-radius: .75rem; text-align: start; white-space: normal; overflow-wrap: anywhere }
.finish:hover { background: var(--muted) }
.finish small { display: block; color: var(--muted-foreground); font-size: .875rem }
.stake { display: flex; align-items: center; gap: .65rem; margin: 0; padding: .55rem .7rem; border-radius: .8rem; background: color-mix(in oklab, var(--gold) 28%, var(--card)); font-size: .925rem; overflow-wrap: anywhere }
.lost { background: color-mix(in oklab, var(--destructive) 13%, var(--card)) }
