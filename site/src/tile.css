.tile { position: relative; display: flex; flex-direction: column; align-items: center; justify-content: center; gap: .25rem; min-width: 0; min-height: calc(26rem / var(--side)); padding: .5rem .25rem; border: 3px solid transparent; border-radius: 1rem; background: var(--card); color: var(--foreground); font-size: calc(.55rem + 1.35rem / var(--side)); line-height: 1.15; text-align: center; white-space: normal; transition: scale .12s }
.tile:hover { scale: 1.025 }
.tile:focus-visible { outline: 3px solid #fff; outline-offset: 1px }
.picture { font-size: calc(7.5rem / var(--side)) }
.chore { max-width: 100%; font-weight: 700; overflow-wrap: break-word; hyphens: auto }
.who { display: flex; align-items: center; gap: .2rem; max-width: 100%; color: var(--child-ink); font-size: .85em; font-weight: 600; overflow-wrap: anywhere }
.stamp { position: absolute; top: .3rem; right: .35rem; font-size: 1.35em; rotate: 12deg }

.tile-claimed, .tile-ready, .tile-sent_back { border-color: var(--child-edge); border-style: dashed }
.tile-ready { background: repeating-linear-gradient(-45deg, var(--child-wash) 0 .7rem, var(--card) .7rem 1.4rem) var(--card) }
.tile-approved { background: var(--child-wash); color: var(--child-ink) }
.dimmed { background-color: light-dark(#c9c5d4, #17141f) }
.dimmed .picture { filter: grayscale(1); opacity: .55 }
.lock { position: absolute; top: .25rem; left: .25rem; display: grid; place-items: center; padding: .25em; border-radius: 50%; background: var(--foreground); color: var(--card); font-size: 1.1em }
.missed { padding: .2em .55em; border-radius: .8em; background: light-dark(#a3231b, #8f1f18); color: #fff; font-size: .82em; font-weight: 700 }
.winning { border-color: var(--gold); box-shadow: 0 0 0 2px var(--gold) }
.glowing { background-color: color-mix(in oklab, var(--gold) 16%, var(--card)); box-shadow: 0 0 0 2px #fff }
.glowing.dimmed { background-color: color-mix(in oklab, var(--gold) 16%, light-dark(#c9c5d4, #17141f)) }
.glowing::after { content: ""; position: absolute; inset: -3px; border-radius: inherit; box-shadow: 0 0 1.1rem .35rem var(--gold) }
.flag { max-width: 100%; padding: .2em .55em; border-radius: .8em; background: var(--gold); color: var(--on-gold); font-size: .82em; font-weight: 700; overflow-wrap: anywhere }

@media (prefers-reduced-motion: no-preference) {
  .glowing::after { animation: glow 1.4s ease-in-out infinite alternate }
}

@keyframes glow { to { opacity: .4 } }

@media screen and (max-width: 40rem) {
  .tile { min-height: calc(21rem / var(--side)); padding: .3rem 0; border-width: 2px; border-radius: .7rem; font-size: calc(.3rem + 1.7rem / var(--side)) }
  .picture { font-size: calc(6rem / var(--side)) }
  .stamp { top: .1rem; right: .05rem; font-size: 1.1em }
  .lock { top: 0; left: 0; padding: .15em; font-size: 1em }
  .winning { box-shadow: 0 0 0 1px var(--gold) }
}
