.limit { max-width: 100%; font-size: .85em; font-weight: 600; overflow-wrap: anywhere }
.faces { font-size: 1.35em }
