.summary { display: flex; align-items: center; gap: .85rem; overflow-wrap: anywhere }
.summary h3, .summary p { margin: 0 }
.summary h3 { font-size: 1.15rem }
.summary p { font-size: .875rem }
.picture { display: grid; flex: none; place-items: center; width: 3.5rem; height: 3.5rem; border-radius: 1rem; background: var(--muted); font-size: 2rem }
.taken { background: var(--child-wash) }
.note { margin: 0; overflow-wrap: anywhere }
.stack > .summary { padding-inline-end: 2rem }
.close { position: absolute; top: .6rem; inset-inline-end: .6rem; margin: 0 }
