@import "stet/look";

/* The page is ink on newsprint. Its one accent is raddle, the red that sheep are marked with, and
   that's kept for sheep in dispute. */
@palette { color: #4a443c; gray: warm; buttons: ink }

:root {
  --font-heading: "Iowan Old Style", Charter, Georgia, "Liberation Serif", serif;
  --radius: 3px;
  --background: light-dark(#fbf8f1, #191714);
  --raddle: light-dark(#c2350f, #ff8458);
  --fleece: light-dark(#958c7d, #8f8778);
  --face: light-dark(#2b2722, #e4dccd);
  --pace: light-dark(#e7dfcb, #3a352d);
}

.raddle { color: var(--raddle) }

/* The bar along the top. On a phone its nav moves to the bottom. */
.brand { font: 700 clamp(1rem, 4vw, 1.25rem) var(--font-heading); white-space: nowrap }
.emblem { width: 1.75rem; fill: var(--fleece) }
nav a { position: relative }
.waiting {
  position: absolute;
  inset: 0 auto auto calc(50% + .375rem);
  min-width: 1.125rem;
  padding-inline: .25rem;
  border-radius: 1rem;
  background: var(--raddle);
  color: var(--background);
  font: 700 .6875rem/1.125rem var(--font-sans);
  text-align: center;
}
@media (min-width: 48rem) { .waiting { position: static } }
.my-name { max-width: 10rem; overflow: hidden; text-overflow: ellipsis; white-space: nowrap }
@media (max-width: 68rem) { .my-name { display: none } }
@media (48rem <= width <= 58rem) { .shell nav svg { display: none } }

/* Forms */
dialog h2 { font: 700 1.375rem/1.2 var(--font-heading) }
dialog form > p { margin: 0 }
form.short { max-width: 26rem }
.fields { display: grid; grid-auto-flow: column; grid-auto-columns: minmax(0, 1fr); gap: .75rem }
.stand-fields { display: grid; grid-template-columns: repeat(auto-fill, minmax(7rem, 1fr)); align-items: end; gap: .75rem }
.lineup { margin: 0 }
.lineup li { justify-content: space-between }
.lineup label { flex: 1 }
.list .let-in { flex: none; width: auto }

/* A printed tally may be pinned up in the shed, where the day's figure would give rates away. */
@media print {
  .earned { display: none }

  /* An open question is printed in place of the tally, and the one before signing off has the
     figure in its detail. Every question is drawn in the same dialog, so that one is told by its
     button, which Stet marks aria-busy while it waits for the answer. The variable carries that to
     the dialog, since one selector for both has Chromium restyle much of the page at most changes. */
  body:has(.sign-off[aria-busy]) { --detail-display: none }
  dialog.confirm > p { display: var(--detail-display, block) }
}

/* The lists of claims, and of what was rubbed out */
section.claims, section.rubbed-out { border-top: 0; padding-top: .5rem }
.claims > h2, .rubbed-out > h2 { font: 700 .8125rem var(--font-sans); letter-spacing: .06em; text-transform: uppercase }
.claims > div { display: grid; grid-template-columns: repeat(auto-fill, minmax(min(100%, 21rem), 1fr)); gap: 2rem }
.rubbed-out td.counts { white-space: normal }

.welcome { display: grid; gap: 1.25rem; max-width: 32rem; margin: 10vh auto 0 }
.welcome > * { margin: 0 }

/* Signing in */
.sign-in { width: 100%; max-width: 24rem; margin: 8vh auto 2rem }
.signed-out { visibility: hidden }
.sign-in-again { width: 26rem; border: 0; background: none; box-shadow: none }
.sign-in-again[open] { display: grid; gap: 1rem }
.sign-in-again .sign-in { margin-block: 0 }
.sign-in-again > .row { order: -1 }
.sign-in-again::backdrop { background: var(--background) }
fieldset[name=code] { display: contents }
