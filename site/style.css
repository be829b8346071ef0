@import "stet/look";

/* The page is ink on newsprint. */
@palette { color: #4a443c; gray: warm; buttons: ink }

:root {
  --font-heading: "Iowan Old Style", Charter, Georgia, "Liberation Serif", serif;
  --radius: 3px;
  --background: light-dark(#fbf8f1, #191714);
}

.brand { font-family: var(--font-heading); font-size: 1.25rem; font-weight: 700 }
.fields { display: grid; grid-auto-flow: column; grid-auto-columns: minmax(0, 1fr); gap: .75rem }
form.short { max-width: 26rem }

.sign-in { width: 100%; max-width: 24rem; margin: 12vh auto 2rem }
.signed-out { visibility: hidden }
.sign-in-again { width: 26rem; border: 0; background: none; box-shadow: none }
.sign-in-again[open] { display: grid; gap: 1rem }
.sign-in-again > .row { order: -1 }
.sign-in-again::backdrop { background: var(--background) }
fieldset[name=code] { display: contents }

.lineup li { justify-content: space-between }
.lineup label { flex: 1 }
