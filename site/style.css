@import "stet/look";

/* Oxblood cloth on cream paper. The build works out the other colors from this one. */
@palette { color: #7d2629; gray: warm }

:root {
  --font-heading: "Iowan Old Style", "Palatino Linotype", Palatino, Georgia, "Liberation Serif", serif;
  --font-size: 15px;
  --radius: 6px;
  --background: light-dark(#fbf8f2, #191513);
  --plank: light-dark(#b99a72, #5d4933);
  --my-cloth: light-dark(#7d2629, #8f3034);
  --their-cloth: light-dark(#1f4e5a, #29616f);
}

h1 { font-size: 2.1rem; letter-spacing: -0.01em }
h2 { font: 700 1.4rem / 1.25 var(--font-heading) }
h1, h2, h3, cite { overflow-wrap: anywhere }
cite { font: 600 1.15em / 1.3 var(--font-heading) }

.brand { font: 700 1.15rem var(--font-heading); color: var(--primary-text) }
.account-link { display: flex; align-items: center; gap: 0.5rem; color: inherit; text-decoration: none }
.eyebrow, hgroup > .eyebrow { font-size: 0.75rem; font-weight: 600; letter-spacing: 0.1em; text-transform: uppercase; color: var(--primary-text) }
.form-card { max-width: 42rem }
.card > form { max-width: none }
.card :is(p, dl, h3) { margin-block: 0 }
nav .badge { background: var(--primary); color: var(--primary-foreground); border-radius: 1rem }
.written { padding-inline-start: 0.9rem; border-inline-start: 3px solid var(--border); white-space: pre-wrap; overflow-wrap: anywhere }
.remarks { overflow-wrap: anywhere }
.cards { display: grid; grid-template-columns: repeat(auto-fill, minmax(min(26rem, 100%), 1fr)); gap: 1.25rem }
.cards > .card { position: relative; isolation: isolate; align-content: start }

/* A link that makes the whole of its card or row clickable. */
.covering { color: inherit; text-decoration: none }
.covering::after { content: ""; position: absolute; z-index: 1; inset: 0 }
.card:has(.covering:hover) { border-color: var(--primary-text) }

.two-lines { display: grid; gap: 0.1rem; padding-block: 0.35rem }
.two-lines small { color: var(--muted-foreground) }

.sign-in { width: 100%; max-width: 24rem; margin-inline: auto }
.signed-out { visibility: hidden }
.sign-in-again { width: 26rem; border: 0; background: none; box-shadow: none }
.sign-in-again[open] { display: grid; gap: 1rem }
.sign-in-again > .row { order: -1 }
.sign-in-again::backdrop { background: var(--background) }
fieldset[name=code] { display: contents }
