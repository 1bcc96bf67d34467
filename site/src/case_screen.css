.callback-bar { display: flex; flex-wrap: wrap; align-items: center; gap: .75rem 1rem; padding: .9rem 1.1rem; border-radius: var(--radius) }
.callback-bar:not(.mine) { background: var(--muted) }
.callback-bar > p { flex: 1 1 12rem; max-width: none; margin: 0 }
.callback-bar small { display: block }
.phone { font-size: 1.35rem; font-weight: 600; font-variant-numeric: tabular-nums; text-decoration: none }
.columns { --gap: 2rem; --column-width: 17rem }
.columns > .stack { --gap: 1rem }
