@import "stet/look";

/* The page is ink on newsprint. Its one accent is raddle, the red that sheep are marked with, and
   that's kept for sheep in dispute. */
@palette { color: #4a443c; gray: warm; buttons: ink }

:root {
  --font-heading: "Iowan Old Style", Charter, Georgia, "Liberation Serif", serif;
  --radius: 3px;
  --background: light-dark(#fbf8f1, #191714);
  --raddle: light-dark(#c2350f, #ff8458);
  --fleece: light-dark(#958c7d, #8f8778);
  --face: light-dark(#2b2722, #e4dccd);
  --pace: light-dark(#e9e2d1, #3a352d);
}

.brand { font-family: var(--font-heading); font-size: 1.25rem; font-weight: 700 }
.emblem { width: 1.75rem; fill: var(--fleece) }
.raddle { color: var(--raddle) }
.waiting { min-width: 1.125rem; padding-inline: .25rem; border-radius: 1rem; background: var(--raddle); color: var(--background); font-size: .6875rem; font-weight: 700; line-height: 1.125rem; text-align: center }
.fields { display: grid; grid-auto-flow: column; grid-auto-columns: minmax(0, 1fr); gap: .75rem }
.stand-fields { display: grid; grid-template-columns: repeat(auto-fill, minmax(7rem, 1fr)); align-items: end; gap: .75rem }
form.short { max-width: 26rem }

.sign-in { width: 100%; max-width: 24rem; margin: 12vh auto 2rem }
.signed-out { visibility: hidden }
.sign-in-again { width: 26rem; border: 0; background: none; box-shadow: none }
.sign-in-again[open] { display: grid; gap: 1rem }
.sign-in-again > .row { order: -1 }
.sign-in-again::backdrop { background: var(--background) }
fieldset[name=code] { display: contents }

section.claims { border-top: 0; padding-top: .5rem }
.claims > h2 { font: 700 .8125rem var(--font-sans); letter-spacing: .06em; text-transform: uppercase }
.claims > div { display: grid; grid-template-columns: repeat(auto-fill, minmax(min(100%, 21rem), 1fr)); gap: 2rem }

.lineup li { justify-content: space-between }
.lineup label { flex: 1 }

.welcome { display: grid; gap: 1rem; max-width: 34rem; margin-top: 8vh }
.welcome > svg { max-width: 22rem }
