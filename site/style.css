@import "stet/look";

/* The build works out the page's colors from this one. */
@palette { color: #4b3fb5; gray: warm }

:root {
  --font-size: 15px;
  --font-heading: "Iowan Old Style", Charter, "Palatino Linotype", Georgia, serif;
  --radius: 10px;

  /* This color is kept for flagged habits. */
  --flag: light-dark(#b93d0b, #ff9a62);
  --flag-soft: light-dark(#fdece1, #3b2316);
  --on-flag: light-dark(#fff, #2a1206);
}

h1 { font-size: 2.1rem }
h2 { font-size: 1.4rem }
h3 { font-size: 1.2rem }
main.flow { overflow-wrap: anywhere }
.shell > header > .brand:only-child { margin-inline: 0 auto }
.list small { white-space: normal }

.account-link, .back { display: inline-flex; align-items: center; gap: .5rem; color: var(--muted-foreground); text-decoration: none }
.account-link:hover, .back:hover { color: var(--foreground) }

.eyebrow { color: var(--primary-text); font-size: .8rem; font-weight: 600; letter-spacing: .06em; text-transform: uppercase }

/* A card with some words, and the button that they lead to. */
.callout { display: flex; flex-wrap: wrap; align-items: center; justify-content: space-between; gap: 1rem 2rem }
.callout > * { margin: 0 }
.callout > :first-child { flex: 1 1 20rem }

.badge.flag { max-width: 100%; background: var(--flag-soft); color: var(--flag); white-space: normal }
.badge.uncertain { background: none; outline: 1px dashed currentColor; outline-offset: -1px; color: var(--muted-foreground) }
.verdict { display: inline-flex; flex-wrap: wrap; gap: .25rem .35rem }
.stage-note { max-width: none; padding: .9rem 1.25rem; border-radius: var(--radius); background: var(--selected) }

.stage-note + .with-aside { margin-top: 1.75rem }
.with-aside { display: grid; gap: 2rem 2.5rem; align-items: start }
@media (min-width: 52rem) { .with-aside { grid-template-columns: minmax(0, 1fr) 21rem } }

/* Radio buttons that look like a row of keys. */
.options { display: flex; flex-wrap: wrap; gap: .35rem }
.options label { position: relative; display: flex; align-items: center; justify-content: center; gap: 0; min-width: 2.55rem; min-height: 2.55rem; margin: 0; padding-inline: .8rem; border: 1px solid var(--input); border-radius: var(--radius); font-weight: 500; cursor: pointer }
.options input { position: absolute; inset: 0; width: 100%; height: 100%; margin: 0; border: 0; background: none; box-shadow: none; color: transparent; border-radius: inherit; appearance: none; cursor: pointer }
.options input::before, .options input::after { content: none }
.options label:hover { background: var(--selected) }
.options label:has(:checked) { border-color: var(--primary); background: var(--primary); color: var(--primary-foreground) }

/* A high-contrast theme removes backgrounds, unless they're in its own colors. */
@media (forced-colors: active) {
  .options label:has(:checked) { forced-color-adjust: none; border-color: Highlight; background: Highlight; color: HighlightText }
  .options input { outline-color: CanvasText }
}

.short-form { max-width: 28rem }
.centered { width: 100%; margin-inline: auto }
.inline-form { display: flex; flex-wrap: wrap; align-items: start; gap: .75rem }
.inline-form > div { flex: 0 1 22rem }
.inline-form > button { margin-top: 1.7rem }

.sign-in { width: 100%; max-width: 24rem; margin-inline: auto }
.signed-out { visibility: hidden }
.sign-in-again { width: 26rem; border: 0; background: none; box-shadow: none }
.sign-in-again[open] { display: grid; gap: 1rem }
.sign-in-again > .row { order: -1 }
.sign-in-again::backdrop { background: var(--background) }
fieldset[name=code] { display: contents }
