@import "stet/look";

/* The build works out the page's colors from this one. */
@palette { color: #4b3fb5; gray: warm }

:root {
  --font-size: 15px;
  --font-heading: "Iowan Old Style", Charter, "Palatino Linotype", Georgia, serif;
  --radius: 10px;
}

h1 { font-size: 2.1rem }
h2 { font-size: 1.4rem }
h3 { font-size: 1.2rem }
main.flow { max-width: 68rem; overflow-wrap: anywhere }

.account-link, .back { display: inline-flex; align-items: center; gap: .5rem; color: var(--muted-foreground); text-decoration: none }
.account-link:hover, .back:hover { color: var(--foreground) }

.eyebrow { color: var(--primary-text); font-size: .8rem; font-weight: 600; letter-spacing: .06em; text-transform: uppercase }

/* A card with some words, and the button that they lead to. */
.callout { display: flex; flex-wrap: wrap; align-items: center; justify-content: space-between; gap: 1rem 2rem }
.callout > * { margin: 0 }
.callout > :first-child { flex: 1 1 20rem }

.stage-note { padding: .9rem 1.25rem; border-radius: var(--radius); background: var(--selected) }

.short-form { max-width: 28rem }
.centered { width: 100%; margin-inline: auto }
.inline-form { display: flex; flex-wrap: wrap; align-items: start; gap: .75rem }
.inline-form > div { flex: 0 1 22rem }
.inline-form > button { margin-top: 1.7rem }

.sign-in { width: 100%; max-width: 24rem; margin-inline: auto }
.signed-out { visibility: hidden }
.sign-in-again { width: 26rem; border: 0; background: none; box-shadow: none }
.sign-in-again[open] { display: grid; gap: 1rem }
.sign-in-again > .row { order: -1 }
.sign-in-again::backdrop { background: var(--background) }
fieldset[name=code] { display: contents }
