.panel { grid-template-rows: auto 1fr }
.totals { display: grid; grid-template-columns: repeat(3, 1fr); gap: .5rem }
.totals div { display: flex; flex-direction: column-reverse; justify-content: center; padding: .75rem .25rem; border-radius: 1rem; background: var(--muted); text-align: center }
dd { margin: 0; color: var(--primary-text); font-size: 2.25rem; font-weight: 800; line-height: 1.2 }
dt { font-size: .875rem }
