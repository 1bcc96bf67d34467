.score { display: grid; gap: 1rem; grid-template-columns: repeat(auto-fit, minmax(min(20rem, 100%), 1fr)) }
.score > .card { align-content: start }
.figures { display: flex; flex-wrap: wrap; gap: .5rem 1.75rem; margin: 0 }
.figures dt { color: var(--muted-foreground); font-weight: 400 }
.figures :is(.helped, .failed, .untried) dt::before { content: ""; display: inline-block; width: .6rem; height: .6rem; margin-inline-end: .4rem; border-radius: 50%; background: var(--outcome) }
.figures dd { margin: 0; font-size: 2rem; font-weight: 600; line-height: 1.2 }
.success-bar { display: flex; gap: 2px; height: .55rem; overflow: hidden; border-radius: 1rem; background: var(--muted) }
.success-bar > span { background: var(--outcome) }
.barriers { display: grid; grid-template-columns: max-content 1fr; gap: .3rem .8rem; margin: 0 }
.barriers dt { margin: 0; font-weight: 400 }
.barriers dd { display: flex; align-items: center; gap: .5rem; margin: 0 }
.barriers span { min-width: 2px; height: .55rem; border-radius: 1rem; background: var(--outcome) }
