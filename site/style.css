@import "stet/look";

@palette { color: #6d3fd1; gray: warm }

:root {
  --radius: 14px;
  --font-size: 16px;
  --font-heading: ui-rounded, "Nunito", "Arial Rounded MT Bold", var(--font-sans);
  --felt: linear-gradient(150deg, light-dark(#6d3fd1, #3d2580), light-dark(#47259c, #25154f));
  --gold: #ffd447;
  --on-gold: #4a3300;
}

.alert { max-width: none }
.short-form { max-width: 28rem }

.sign-in { width: 100%; max-width: 25rem; margin-inline: auto }
.signed-out { visibility: hidden }
.sign-in-again { width: 26rem; border: 0; background: none; box-shadow: none }
.sign-in-again[open] { display: grid; gap: 1rem }
.sign-in-again > .row { order: -1 }
.sign-in-again::backdrop { background: var(--background) }
fieldset[name=code] { display: contents }

.panels { display: grid; grid-template-columns: repeat(auto-fit, minmax(min(20rem, 100%), 1fr)); gap: 1rem }
.panels > * { margin: 0 }
.panel { display: grid; gap: .75rem; align-content: start; padding: 1.1rem 1.25rem; border: 1px solid var(--border); border-radius: 1.25rem; background: var(--card) }
.panel > * { margin: 0 }
.panel h2 { font-size: 1.05rem }

/* Each mascot has a hue, from which its child's colors are made. */
.mascot-fox { --hue: 48 }
.mascot-frog { --hue: 142 }
.mascot-whale { --hue: 235 }
.mascot-unicorn { --hue: 312 }
.mascot-pig { --hue: 352 }
.mascot-turtle { --hue: 185 }
.mascot-ladybug { --hue: 22 }
.mascot-penguin { --hue: 272 }
[class*=mascot-] {
  --child-wash: light-dark(oklch(.92 .06 var(--hue)), oklch(.35 .07 var(--hue)));
  --child-edge: light-dark(oklch(.7 .15 var(--hue)), oklch(.62 .13 var(--hue)));
  --child-ink: light-dark(oklch(.4 .11 var(--hue)), oklch(.9 .07 var(--hue)));
}

.mascot { display: inline-grid; flex: none; place-items: center; width: var(--mascot-size, 2.25rem); height: var(--mascot-size, 2.25rem); border-radius: 50%; background: var(--child-wash); font-size: calc(var(--mascot-size, 2.25rem) * .58); line-height: 1 }

.side-3 { --side: 3 }
.side-4 { --side: 4 }
.side-5 { --side: 5 }
