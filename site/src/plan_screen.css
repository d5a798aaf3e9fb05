.planner { max-width: none }
.set-aside { overflow-wrap: anywhere }
.parts { display: grid; gap: 1rem; align-items: start }
.chores { display: grid; grid-template-columns: repeat(var(--side), minmax(0, 1fr)); gap: .5rem }
.chore { display: grid; align-content: start; gap: .25rem; min-height: 7rem; padding: .7rem .4rem; border-radius: 1rem; background: var(--muted); text-align: center }
.chore textarea { padding-inline: .2rem; text-align: center }
.picture { min-height: 1lh; font-size: 2rem; line-height: 1.3 }
.treat { display: grid; grid-template-columns: auto minmax(0, 1fr); align-items: center; gap: .75rem }
textarea { width: 100%; min-width: 0; min-height: 0; resize: none }

@media (min-width: 60rem) {
  .parts { grid-template-columns: minmax(0, 1fr) 20rem }
}

/* On a phone, a large grid scrolls sideways, so that its fields stay wide enough to type in. */
@media (max-width: 40rem) {
  .panel { padding-inline: .6rem }
  .chores { grid-template-columns: repeat(var(--side), minmax(6.4rem, 1fr)); gap: .25rem; overflow-x: auto }
  .chore { padding: .2rem }
}
