.mascots { display: flex; flex-flow: row wrap; gap: .5rem; --mascot-size: 2.75rem }
.mascots label { position: relative; display: flex; padding: 0; border-radius: 50% }
.mascots input { position: absolute; inset: 0; width: 100%; height: 100%; margin: 0; opacity: 0; cursor: pointer }
.mascots label:has(:checked) { outline: 3px solid var(--primary); outline-offset: 1px }
.mascots label:has(:focus-visible) { outline-style: double; outline-width: 5px }
