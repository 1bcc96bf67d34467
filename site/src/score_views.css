.score { display: flex; flex-wrap: wrap; gap: 1rem }
.score > .card { flex: 1 1 18rem; align-content: start }
.figures { display: flex; flex-wrap: wrap; gap: .5rem 1.1rem; margin: 0 }
.figures dt { color: var(--muted-foreground); font-weight: 400 }
.figures :is(.helped, .failed, .untried, .lost) dt::before { content: ""; display: inline-block; width: .6rem; height: .6rem; margin-inline-end: .4rem; border-radius: 50%; background: var(--outcome) }
.figures dd { margin: 0; padding-inline-end: 1rem; font-size: 2rem; font-weight: 600; line-height: 1.2 }
.success-bar { display: flex; gap: 2px; height: .55rem; overflow: hidden; border-radius: 1rem; background: var(--muted) }
.success-bar > span { background: var(--outcome) }
.reasons { display: grid; grid-template-columns: fit-content(65%) 1fr; gap: .3rem .8rem; margin: 0 }
.reasons dt { margin: 0; font-weight: 400 }
.reasons dd { display: flex; align-items: center; gap: .5rem; margin: 0 }
.reasons span { min-width: 2px; height: .55rem; border-radius: 1rem; background: var(--outcome) }
.reasons dd { white-space: nowrap }
.reasons:empty { display: none }
.helped-cell { display: inline-grid; gap: .2rem; min-width: 3.5rem }
