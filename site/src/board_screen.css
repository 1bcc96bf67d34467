.mine { padding: 1rem 1.1rem .4rem; border-radius: var(--radius); background: color-mix(in oklab, var(--primary) 11%, var(--background)) }
.list > li { flex-wrap: wrap }
.list .who { flex: 1 1 18rem }
.who a { font-weight: 600 }
.holding { min-width: 8.5rem; margin-inline-start: auto; text-align: end }
