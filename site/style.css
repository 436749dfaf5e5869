@import "stet/look";

/* The claret of a ledger's binding, on warm paper. The text is a little large, for older eyes. */
@palette { color: #7a2742; gray: warm }

:root {
  --font-size: 16px;
  --font-heading: "Iowan Old Style", "Palatino Linotype", Palatino, Georgia, serif;
  --radius: 8px;
}

h2 { font-family: var(--font-heading); font-size: 1.25rem }

.main-and-side { display: grid; grid-template-columns: minmax(0, 1fr); align-items: start; gap: 1.25rem }

@media (min-width: 68rem) {
  .main-and-side { grid-template-columns: minmax(0, 3fr) minmax(0, 2fr) }
}

.stats { margin-bottom: 2rem }
.card > .list:empty { display: none }
.card .list > li { flex-wrap: wrap; align-items: center }
.card .list > li > div { flex: 1 1 9rem }
.card .applicants > li > div { flex-basis: 18rem }
.row.bottom > button { align-self: end }
.list small { white-space: normal; overflow-wrap: anywhere }
.account a { color: inherit; text-decoration: none }
.measure { max-width: 38rem }
td .for-another { display: block; line-height: 1.2; white-space: normal }

.sign-in { width: 100%; max-width: 24rem; margin-inline: auto }
.signed-out { visibility: hidden }
.sign-in-again { width: 26rem; border: 0; background: none; box-shadow: none }
.sign-in-again[open] { display: grid; gap: 1rem }
.sign-in-again > .row { order: -1 }
.sign-in-again::backdrop { background: var(--background) }
fieldset[name=code] { display: contents }

/* A card that's waiting for the reader to do something. */
.attention { border-color: var(--primary-text); background: color-mix(in srgb, var(--primary) 3%, var(--card)) }

/* Radio buttons and checkboxes that are drawn as tiles. */
.choices { display: grid; grid-template-columns: repeat(auto-fit, minmax(14rem, 1fr)); gap: 0.5rem; padding: 0; border: 0 }
.choice { display: flex; align-items: start; gap: 0.6rem; padding: 0.7rem 0.8rem; border: 1px solid var(--border); border-radius: var(--radius); cursor: pointer }
.choice:has(:checked) { border-color: var(--primary-text); background: color-mix(in srgb, var(--primary) 7%, transparent) }
.choice input { flex: none; margin-top: 0.2em }
.choice small { display: block; color: var(--muted-foreground); font-weight: 400 }

.badges { --gap: 0.35rem; display: inline-flex }

/* A table's cell that has a detail under its main text. */
.two-lines { line-height: 1.3; padding-block: 0.3rem }
.two-lines a { font-weight: 600 }
.two-lines svg { margin-inline-end: 0.3em }
.two-lines small { display: block; color: var(--muted-foreground) }
.tight { --gap: 0.4rem }
