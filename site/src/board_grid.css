.bingo { display: grid; grid-template-columns: repeat(var(--side), minmax(0, 1fr)) 6.5rem; gap: .5rem; padding: .9rem; border-radius: 1.6rem; background: var(--felt); color: #fff; print-color-adjust: exact }
.bingo > :global(*) { margin: 0 }
.score { grid-column: span var(--side); display: grid; align-content: center; gap: .4rem; padding-inline: .4rem }
.score p, .about p { margin: 0 }
.bar { height: .65rem; border-radius: 1rem; background: #ffffff30 }
.bar div { height: 100%; border-radius: inherit; background: var(--gold); transition: width .4s }

.slot { display: grid; min-width: 0 }
.ticket { position: relative; display: flex; flex-direction: column; align-items: center; justify-content: center; gap: .15rem; min-width: 0; padding: .4rem .3rem; border: 2px dashed #ffffff45; border-radius: 1rem; color: #fff; font-size: .8rem; font-weight: 600; line-height: 1.15; text-align: center; white-space: normal; overflow-wrap: anywhere }
.ticket:hover { background: #ffffff1c }
.prize { display: flex; align-items: center; gap: .35rem; font-size: 1.45rem }
.prize :global(.line-icon) { width: 1.15rem; height: 1.15rem; color: inherit }
.ticket-won, .ticket-won:hover { border: 2px solid var(--gold); background: var(--gold); color: var(--on-gold) }
.ticket-solo .treat { text-decoration: line-through }
.ticket-solo .prize { filter: grayscale(1); opacity: .5 }
.rosette { position: absolute; top: -.5rem; right: -.5rem; display: grid; place-items: center; width: 1.5rem; height: 1.5rem; border-radius: 50%; background: #fff }
.about { display: flex; align-items: center; gap: .75rem; color: var(--foreground) }
.treat-names { display: none }

@media screen and (max-width: 40rem) {
  .bingo { grid-template-columns: repeat(var(--side), minmax(0, 1fr)) 2.1rem; gap: .25rem; margin-inline: -.6rem; padding: .45rem; border-radius: 1.1rem }
  .score { padding-block: .25rem; font-size: .875rem }
  .ticket { padding: .3rem 0; border-width: 1px; border-radius: .7rem }
  .prize { font-size: 1.15rem }
  .treat, .rosette, .prize :global(.line-icon) { display: none }
  .treat-names { grid-column: 1 / -1; display: grid; grid-template-columns: repeat(2, minmax(0, 1fr)); gap: .15rem; padding: .3rem 0 0; list-style: none }
  .treat-names li { display: flex; align-items: center; gap: .4rem; margin: 0; padding: .2rem .3rem; border-radius: .7rem; font-size: .875rem; line-height: 1.2; overflow-wrap: anywhere }
  .treat-names small { display: block; color: inherit; font-size: .7rem }
  .treat-names :global(.line-icon) { width: 1.5rem; height: 1.5rem; color: inherit }
  .named-won { background: var(--gold); color: var(--on-gold) }
  .named-solo b { text-decoration: line-through }
}
