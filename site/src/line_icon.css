.line-icon { flex: none; width: 1.9rem; height: 1.9rem; color: var(--primary-text); fill: currentColor }
rect:not(.on) { opacity: .18 }
