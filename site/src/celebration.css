.celebration { position: fixed; inset: 0; display: grid; place-items: center; width: auto; height: auto; margin: 0; padding: 0; border: 0; background: none; overflow: hidden; pointer-events: none }
.cheer { display: grid; margin: 1rem; padding: 1.25rem 2.5rem; border: 5px solid #fff; border-radius: 2rem; background: var(--gold); color: var(--on-gold); box-shadow: 0 1rem 4rem #0007; font-size: 1.4rem; font-weight: 700; text-align: center; rotate: -4deg }
.cheer b { font-family: var(--font-heading); font-size: clamp(3rem, 12vw, 5.5rem); font-weight: 900; line-height: 1.15 }
/* Over a dialog, it keeps clear of the fields, and takes a tap that would close the dialog. */
:global(dialog) .celebration { align-items: start }
:global(dialog) .cheer { pointer-events: auto }
.confetti { position: absolute; top: -4rem; font-size: 2.25rem }

@media (prefers-reduced-motion: no-preference) {
  .cheer { animation: pop .5s cubic-bezier(.2, 1.6, .5, 1) }
  .confetti { animation: fall 3s ease-in }
}

@keyframes pop { from { scale: .3 } }
@keyframes fall { to { translate: 0 calc(100vh + 8rem); rotate: 300deg } }
