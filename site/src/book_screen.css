.chapter { display: grid; gap: .5rem }
.chapter li { flex-wrap: wrap }
.chapter li > div { flex: 1 1 20rem }
.retired strong { color: var(--muted-foreground); text-decoration: line-through }
.chapter > :is(p, ul) { margin: 0 }
.chapter > ul:not(:has(li)) { display: none }
.chapter > .row { flex-wrap: nowrap; margin: 0 }
.chapter > .row > button { flex: none }
