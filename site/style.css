@import "stet/look";

@palette { color: #3f6f2a; gray: warm }

:root {
  --font-heading: "Iowan Old Style", "Palatino Linotype", Charter, Georgia, serif;
  --font-size: 15px;
  --radius: 10px;
}

/* Whatever people type wraps, even if it's one long word. */
body { overflow-wrap: anywhere }
[role=option] { white-space: normal; overflow-wrap: anywhere }

/* The frame */
.me { flex-wrap: nowrap; justify-content: space-between }
.me > a { display: flex; align-items: center; gap: .6rem; min-width: 0; white-space: normal; color: inherit; text-decoration: none }
.me small { display: block; color: var(--muted-foreground) }

/* Shared parts */
input[type=date] { max-width: 14rem }
input[role=combobox] { width: 100% }
.short-form { max-width: 30rem }
.short-wrap { min-width: 5rem; white-space: normal }  /* for a column that has less to say than a `wrap` one */
.under { display: block; color: var(--muted-foreground); font-weight: 400 }
.full-width { width: 100%; max-width: none }
.facts { white-space: normal }
.facts > * + *::before { content: "·"; margin-inline: .45em; display: inline-block }
.prose { white-space: pre-line }
.form-dialog { width: 34rem }
.form-dialog > h2 { margin-bottom: 1rem }

/* Signing in */
.doorway { padding-top: 12vh }
.doorway > hgroup { text-align: center }
.doorway > hgroup > p { margin-inline: auto }
.doorway .wordmark { font: 600 1.9rem var(--font-heading); color: var(--primary-text) }
.wordmark svg { display: block; width: 3rem; height: 3rem; margin: 0 auto .5rem }
.sign-in { width: 100%; max-width: 24rem; margin-inline: auto }
.signed-out { visibility: hidden }
.sign-in-again { width: 26rem; border: 0; background: none; box-shadow: none }
.sign-in-again[open] { display: grid; gap: 1rem }
.sign-in-again > .row { order: -1 }
.sign-in-again::backdrop { background: var(--background) }
fieldset[name=code] { display: contents }

/* Large radio buttons, for choosing quickly while on the phone */
.choices { display: grid; gap: .5rem; grid-template-columns: repeat(auto-fit, minmax(var(--choice-width, 9.5rem), 1fr)); border: 0; padding: 0 }
.choices > legend { margin-bottom: .5rem; padding: 0; font-weight: 600 }
.choices > label { display: flex; align-items: start; gap: .6rem; padding: .7rem .8rem; border: 1px solid var(--border); border-radius: var(--radius); background: var(--card); cursor: pointer }
.choices > label:hover { border-color: var(--primary) }
.choices > label:has(:checked) { border-color: var(--primary); background: color-mix(in oklab, var(--primary) 9%, var(--card)) }
.choices input { flex: none; margin-top: .15em }
.chips { display: inline-flex; flex-wrap: wrap; align-items: center; gap: .3rem }

/* A table of scores has many columns, so they sit close, and its reasons wrap between words. */
.scores td { vertical-align: baseline }
.scores :is(th, td):not(:last-child) { padding-inline-end: 0 }  /* A card has its labels in the other side's padding. */
.scores .chips { display: block }
.scores .badge { display: inline-block; height: auto; margin: .2rem .1rem 0; white-space: normal; overflow-wrap: normal; text-align: inherit }

/* Just before its rows become cards, this makes room for a reason's last word and its count. */
@media (1080px < width < 1200px) {
  .scores .wrap { min-width: 7rem }
  .scores .badge { padding-inline: .2rem }
}

/* Each outcome has one color, wherever it's drawn. */
.helped { --outcome: light-dark(#3f7d2c, #79bd60) }
.failed { --outcome: light-dark(#b5472f, #e58a74) }
.untried, .barriers { --outcome: light-dark(#d9a521, #e0b84e) }
.lost, .losses { --outcome: light-dark(#857d72, #a8a095) }

/* Whatever this adviser is holding */
.mine { background: color-mix(in oklab, var(--primary) 13%, var(--background)) }
.mine :is(button, .button, .badge:not(.danger)) { background: var(--card) }
