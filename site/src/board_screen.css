.mine { padding: 1rem 1.1rem .4rem; border-radius: var(--radius) }
.list > li { flex-wrap: wrap; align-items: center }
.list .who { flex: 1 1 18rem }
.who a { font-weight: 600; text-decoration: none }
.queue { margin-top: 0; padding-top: .5rem }
.holding { min-width: 8.5rem; margin-inline-start: auto; text-align: end }
.holding > button { white-space: normal }
