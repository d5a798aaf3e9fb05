.planner { max-width: none }
.displaced { overflow-wrap: anywhere }
.parts { display: grid; gap: 1rem; align-items: start }
.chores { display: grid; grid-template-columns: repeat(var(--side), minmax(0, 1fr)); gap: .5rem }
.chore { display: grid; align-content: start; gap: .25rem; min-height: 7rem; padding: .7rem .4rem; border-radius: 1rem; background: var(--muted); text-align: center }
.chore textarea { padding-inline: .2rem; text-align: center }
.who-and-when { flex-flow: row wrap; align-items: baseline; align-content: center; gap: 0 .4rem; min-width: 0; height: auto; padding: .25rem .3rem; border: 1px dashed var(--muted-foreground); color: var(--muted-foreground); white-space: normal }
.is-limited { border: 1px solid var(--primary); background: var(--card); color: var(--foreground); font-size: 1rem }
.row-name { display: none }
.picture { min-height: 1lh; font-size: 2rem; line-height: 1.3 }
.treat { display: grid; grid-template-columns: auto minmax(0, 1fr); align-items: center; gap: .75rem }
textarea { width: 100%; min-width: 0; min-height: 0; resize: none }

@media (min-width: 60rem) {
  .parts { grid-template-columns: minmax(0, 1fr) 20rem }
}

/* On a phone, the squares are listed row by row, so that their fields are wide enough to read. */
@media (max-width: 40rem) {
  .panel { padding-inline: .6rem }
  .chores { grid-template-columns: minmax(0, 1fr); gap: .25rem }
  .row-name { display: block; margin: .5rem 0 0; color: var(--muted-foreground); font-size: .875rem }
  .chore { grid-template-columns: 2rem minmax(0, 1fr) 6rem; align-items: center; min-height: 0; padding: .3rem }
  .chore textarea { padding-inline: .5rem; text-align: start }
  .who-and-when { align-self: stretch }
  .picture { font-size: 1.5rem }
}
