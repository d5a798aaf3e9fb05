.week { flex-wrap: nowrap; align-items: center }
.week hgroup { flex: 1 1 0; min-width: 0 }
.week .row { flex: none; gap: .4rem }
.play-area { display: grid; grid-template-columns: minmax(0, 1fr); gap: 1rem; align-items: start }
.no-board { justify-items: center; padding-block: 4rem; text-align: center }
.no-board > span { font-size: 3.5rem }
.no-board h2 { font-size: 1.4rem }

@media (min-width: 60rem) {
  .play-area:has(> :nth-child(2)) { grid-template: auto 1fr / minmax(0, 1fr) 21rem; column-gap: 1.5rem }
  .board { grid-area: 1 / 1 / span 2 }
}

/* A printout is for the fridge door. */
@media print {
  .week .row, .beside, .play-area :global(.in-hand) { display: none }
  .play-area { display: block }
}
