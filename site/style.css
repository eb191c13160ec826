@import "stet/look";

/* Plum jam on a linen tablecloth. */
@palette { color: #9c2f4f; gray: warm }

:root {
  --font-size: 16px;
  --font-heading: "Iowan Old Style", "Palatino Linotype", Palatino, Georgia, "Liberation Serif", serif;
  --spacing: 4.5px;
  --radius: 10px;
  --secondary: light-dark(#f0e7d9, #332c28);
  --linen: light-dark(#faf5ec, #1b1716);
  --thread: light-dark(#cdbba0, #6b5d52);
  --gold: light-dark(#8a5a00, #f0c060);
  --gold-line: light-dark(#d19a1c, #d9a832);
  --gold-soft: light-dark(#fdf1cf, #3a2e14);
}

body, .shell { background: var(--linen) }
h1 { font-size: 2rem; overflow-wrap: anywhere }
h2 { font-family: var(--font-heading); font-size: 1.45rem }
.brand { font-family: var(--font-heading); font-size: 1.1rem }
.account-menu { padding-inline: .25rem }
.hint { display: block; margin-top: .35rem; color: var(--muted-foreground) }
.person { display: inline-flex; align-items: center; gap: .6rem }
.story { margin: 0; font: italic 1.1rem/1.5 var(--font-heading); white-space: pre-line; overflow-wrap: anywhere }
.party-date { display: inline-flex; gap: .4rem; align-items: center; color: var(--primary-text) }
.flow > section.card { margin-top: 1.25rem }
.flow:has(> .short-form) > * { width: 100%; max-width: 36rem; margin-inline: auto }
.empty h1 { max-width: 34rem; font-size: 1.5rem }
.eyebrow { color: var(--primary-text); font-size: .8rem; font-weight: 600; letter-spacing: .08em; text-transform: uppercase }
.lead { color: var(--muted-foreground); font-size: 1.15rem }

/* A few words of welcome, beside a form. */
.doorway { display: grid; gap: 2rem 4rem; align-items: center; padding-block: 1rem }
.doorway h1 { font-size: clamp(2rem, 5vw, 3.2rem); line-height: 1.1 }

@media (min-width: 52rem) {
  .doorway { grid-template-columns: 1fr 24rem; padding-block: 1.5rem }
}

.sign-in { width: 100%; max-width: 24rem; margin-inline: auto }
.sign-in .hint { overflow-wrap: anywhere }
.sign-in button { width: 100% }
.signed-out { visibility: hidden }
.sign-in-again { width: 26rem; border: 0; background: none; box-shadow: none }
.sign-in-again[open] { display: grid; gap: 1rem }
.sign-in-again > .row { order: -1 }
.sign-in-again::backdrop { background: var(--background) }
fieldset[name=code] { display: contents }

@media print {
  body, .shell { background: none }
  .shell > header, .flow:has(> .party) > :not(.party) { display: none }
}
