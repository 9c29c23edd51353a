@import "stet/look";

/* The build works out the page's colors from this one. `stet doc PAGE-PARTS.look` has the other settings, and the classes. */
@palette { color: #8a4b24; gray: warm }

:root {
  --font-heading: "Iowan Old Style", "Palatino Linotype", Georgia, serif;
  --font-size: 15px;
  --clear: light-dark(#4c8a55, #6fb57a);
  --held: light-dark(#e08a1e, #f0a548);
}

.columns { --column-width: 17rem }
.list > li { column-gap: .75rem }
.list small { white-space: normal }
.form-card { max-width: 42rem }
form p.alert { max-width: none; margin: 0 }
.whoami { display: grid; min-width: 0; margin-inline-end: auto; color: inherit; line-height: 1.25; text-decoration: none }

.doorway { display: grid; gap: 1.5rem; align-content: center; width: min(24rem, 100% - 2rem); min-height: 90dvh; margin-inline: auto }
.doorway > hgroup { display: grid; gap: .25rem; justify-items: center; text-align: center }
.doorway > hgroup svg { width: 3rem; height: 3rem; color: var(--primary-text) }
.doorway > hgroup strong { font: 600 2rem var(--font-heading) }

.sign-in { width: 100%; max-width: 24rem; margin-inline: auto }
.signed-out { visibility: hidden }
.sign-in-again { width: 26rem; border: 0; background: none; box-shadow: none }
.sign-in-again[open] { display: grid; gap: 1rem }
.sign-in-again > .row { order: -1 }
.sign-in-again::backdrop { background: var(--background) }

.pair { display: grid; grid-template-columns: repeat(auto-fit, minmax(12rem, 1fr)); gap: 1rem; align-items: start }

/* An animal's number is drawn as the yellow tag in its ear. */
.tag {
  display: inline-block; padding: .1em .5em; border-radius: .7em .7em .25em .25em;
  background: #f7d554; color: #33260a; font-weight: 700; font-variant-numeric: tabular-nums;
  white-space: nowrap; text-decoration: none;
}

.picker-field { display: grid; gap: .375rem }
.multi-select, .leavers-warning, .absent-warning, .former-wearers, .same-day, .strays p, .withdrawal-banner { max-height: 11rem; overflow-y: auto }

/* Each tile is large enough for a gloved thumb. */
.tiles { display: grid; grid-template-columns: repeat(auto-fill, minmax(6.25rem, 1fr)); gap: .375rem; max-height: 19rem; overflow-y: auto }
.tiles label { padding: .65rem .6rem; border: 1px solid var(--border); border-radius: var(--radius); font-weight: 600; cursor: pointer; overflow-wrap: anywhere }
.tiles label:has(:checked) { border-color: var(--primary); background: var(--accent) }
.leavers .tiles label { border-style: dashed }

.choices { display: flex; flex-wrap: wrap; gap: .5rem 1.5rem }
.same-day { display: grid; gap: .25rem }
.strays { display: grid; gap: .5rem }
.reason { margin-block: .3rem }

tbody tr:has(input:checked) { --row-background: var(--accent) }

/* On a phone each row is a card, where a sentence needs the whole width. */
@media (width < 40rem) {
  td.wrap { grid-column: 1 / -1; flex-basis: 100% }
  td.reasons:not(:has(.reason)) { display: none }
}

.tag-list { display: flex; flex-wrap: wrap; gap: .375rem }
.tag.blocked { background: var(--destructive); color: var(--background) }
.ship-dialog .tag-list { max-height: 10rem; overflow-y: auto }

/* An alert with room for a button at its end. */
.alert-row { display: flex; flex-wrap: wrap; gap: .5rem; justify-content: space-between; align-items: center; width: 100% }

.tag-cell { display: inline-flex; gap: .9rem; align-items: center }

/* It stays in view while the list scrolls, above the nav that a phone has at the bottom. */
.load-bar { position: sticky; bottom: .75rem; z-index: 2; display: flex; flex-wrap: wrap; gap: .5rem; align-items: center; padding: .75rem 1rem; box-shadow: 0 4px 18px #0003 }
.load-bar > p { flex: 1 1 18rem; max-width: none; margin: 0 }
@media (width < 48rem) { .load-bar { bottom: 4.25rem } }

.flag-banner, .withdrawal-banner { display: flex; flex-wrap: wrap; gap: .25rem .6rem; align-items: center }
:is(.flag-banner, .withdrawal-banner) + * { margin-top: 1.5rem }
:is(.flag-banner, .withdrawal-banner) a { color: inherit; text-decoration: underline }
:is(.flags, .withdrawals) > li { flex-wrap: wrap; align-items: start }
:is(.flags, .withdrawals) > li > div { flex: 1 1 16rem }
:is(.flags, .withdrawals) small { display: block; color: var(--muted-foreground) }

@media print { .screen-only { display: none } }

.steps { display: grid; gap: .5rem; padding-inline-start: 1.25rem; list-style: decimal }

.pens { display: grid; grid-template-columns: repeat(auto-fill, minmax(min(11.5rem, 48%), 1fr)); gap: .6rem; padding: 0; list-style: none }
.pen { position: relative; display: flex; flex-wrap: wrap; gap: .5rem .25rem; justify-content: space-between; align-content: start; align-items: baseline; margin: 0; padding: .9rem }
.pen:hover { border-color: var(--primary) }
.pen h3 { overflow-wrap: anywhere }
.pen h3 a { color: inherit; text-decoration: none }
.pen h3 a::after { content: ""; position: absolute; inset: 0 }
.pen p, .pen .move-link { margin: 0; font-size: .875em }
.pen .move-link { position: relative; margin: -.6rem; padding: .6rem }
.on-feed { width: 100% }
.share { display: flex; width: 100%; gap: 2px; height: .6rem; overflow: hidden; border-radius: 1rem; background: var(--muted) }
.share span { min-width: .4rem }
.share-clear { background: var(--clear) }
.share-held { background: var(--held) }

.headline { display: grid; padding-block: .3rem; overflow-wrap: anywhere }

a.tag:hover { background: #f0c52e }
.verdict { display: grid; gap: .35rem; justify-items: start; padding: 1.1rem 1.25rem }
.verdict h2 { display: flex; gap: .5rem; align-items: center; font-size: 1.2em }
.verdict p { max-width: none; margin: 0 }
.history > li { align-items: baseline }
.history time { flex: none; width: 6.5rem }
.history .headline { padding: 0 }

h1 .badge { font-family: var(--font-sans); letter-spacing: 0; vertical-align: middle }
.tag.unread { outline: 1px dashed currentColor; outline-offset: -1px; background: none; color: var(--muted-foreground) }
.reached > li { align-items: baseline }
.reached strong { flex: none; width: 8.5rem }
.headline.struck > :first-child { color: var(--muted-foreground); text-decoration: line-through }
