.alert { display: grid; gap: .5rem; overflow-wrap: anywhere }
.alert > * { margin: 0 }
.their-changes { scroll-margin-top: 4.5rem }
