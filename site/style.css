@import "stet/look";

@palette { color: #3f6f2a; gray: warm }

:root {
  --font-heading: "Iowan Old Style", "Palatino Linotype", Charter, Georgia, serif;
  --radius: 10px;
}

/* The frame */
.me { flex-wrap: nowrap; justify-content: space-between }
.me > a { display: flex; align-items: center; gap: .6rem; min-width: 0; color: inherit; text-decoration: none }
.me small { display: block; color: var(--muted-foreground) }
.short-form { max-width: 30rem }
.full-width { width: 100%; max-width: none }
.facts > * + *::before { content: "·"; margin-inline: .45em; display: inline-block }
.prose { white-space: pre-line; overflow-wrap: anywhere }
.form-dialog { width: 34rem }
.form-dialog > h2 { margin-bottom: 1rem }

/* Signing in */
.doorway { padding-top: 12vh }
.doorway > hgroup { text-align: center }
.doorway .wordmark { font: 600 1.9rem var(--font-heading); color: var(--primary-text) }
.wordmark svg { display: block; width: 3rem; height: 3rem; margin: 0 auto .5rem }
.sign-in { width: 100%; max-width: 24rem; margin-inline: auto }
.signed-out { visibility: hidden }
.sign-in-again { width: 26rem; border: 0; background: none; box-shadow: none }
.sign-in-again[open] { display: grid; gap: 1rem }
.sign-in-again > .row { order: -1 }
.sign-in-again::backdrop { background: var(--background) }
fieldset[name=code] { display: contents }
