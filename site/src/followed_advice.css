.track { display: grid; grid-template-columns: repeat(3, 1fr); gap: .3rem; margin: 0; padding: 0; list-style: none }
.track li { display: grid; align-content: start; margin: 0 }
.track li::before { content: ""; height: .4rem; margin-bottom: .45rem; border-radius: 1rem; background: var(--border) }
.track li.done::before { background: var(--primary) }
.track small { color: var(--muted-foreground) }
