.welcome { display: grid; grid-template-rows: auto 1fr; min-height: 100dvh }
.pitch { display: grid; place-content: center; gap: .75rem; padding: 2.5rem 1.5rem; background: var(--felt); color: #fff }
.pitch p { margin: 0 }
.name { font-family: var(--font-heading); line-height: 1.1; font-size: clamp(1.9rem, 4vw, 3rem); font-weight: 800 }
.motto { color: var(--gold); font-size: 1.2rem }
.sample { grid-template-columns: repeat(3, 6rem); gap: .6rem; width: max-content; margin-block: 1.5rem; rotate: -3deg }
.sample span { display: grid; place-items: center; aspect-ratio: 1; border-radius: 1.1rem; background: #fff; font-size: 2.75rem }
.sample .won { background: var(--gold); box-shadow: 0 0 1.25rem var(--gold) }
ol { font-size: 1.05rem; line-height: 1.8 }
.door { width: 100%; max-width: 27rem; margin-inline: auto; padding: 1.5rem 1rem; align-self: start }
.door :global(button) { width: 100%; min-height: 2.6rem }

@media (min-width: 56rem) {
  .welcome { grid-template: 1fr / 1.2fr 1fr }
  .sample { display: grid }
  .door { align-self: center }
}

@media (width < 56rem) {
  .sample, ol { display: none }
}
