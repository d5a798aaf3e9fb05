.week { flex-wrap: nowrap; align-items: center }
.week hgroup { flex: 1 1 0; min-width: 0 }
.week .row { flex: none; gap: .4rem }
.table { display: grid; grid-template-columns: minmax(0, 1fr); gap: 1rem; align-items: start }
.no-board { justify-items: center; padding-block: 4rem; text-align: center }
.no-board > span { font-size: 3.5rem }
.no-board h2 { font-size: 1.4rem }

@media (min-width: 60rem) {
  .table { grid-template-columns: minmax(0, 1fr) 21rem; column-gap: 1.5rem }
}

/* A printout is for the fridge door. */
@media print {
  .week .row, .beside { display: none }
  .table { display: block }
}
