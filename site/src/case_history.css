.history { margin: 0; padding: 0; list-style: none }
.history li { position: relative; display: grid; gap: .15rem; margin: 0; padding: 0 0 1.1rem 1.5rem }
.history strong { font-weight: 550; text-wrap: balance }
.history li::before { content: ""; position: absolute; top: .35rem; left: 0; width: .7rem; height: .7rem; border-radius: 50%; background: var(--outcome, var(--input)) }
.history li:not(:last-child)::after { content: ""; position: absolute; inset: 1.3rem auto -.1rem calc(.35rem - 1px); width: 2px; background: var(--border) }
