.callback-bar { display: flex; flex-wrap: wrap; align-items: center; gap: .75rem 1rem; padding: .9rem 1.1rem; border-radius: var(--radius); background: var(--muted) }
.callback-bar.mine { background: color-mix(in oklab, var(--primary) 14%, var(--background)) }
.callback-bar > p { flex: 1 1 12rem; margin: 0 }
.callback-bar small { display: block }
.phone { font-size: 1.35rem; font-weight: 600; font-variant-numeric: tabular-nums; text-decoration: none }
