@import "stet/look";

@palette { color: #6d3fd1; gray: warm }

:root { --radius: 14px; --font-size: 16px; --font-heading: ui-rounded, "Nunito", "Arial Rounded MT Bold", var(--font-sans) }

.short-form { max-width: 28rem }

.sign-in { width: 100%; max-width: 24rem; margin-inline: auto }
.signed-out { visibility: hidden }
.sign-in-again { width: 26rem; border: 0; background: none; box-shadow: none }
.sign-in-again[open] { display: grid; gap: 1rem }
.sign-in-again > .row { order: -1 }
.sign-in-again::backdrop { background: var(--background) }
fieldset[name=code] { display: contents }
