figure { display: grid; gap: .75rem; margin: 0 }
figcaption { font-size: .75rem; color: var(--muted-foreground); text-align: start }

.board { font-variant-numeric: tabular-nums lining-nums }
.board > div {
  display: grid;
  grid-template-columns: 8.5rem repeat(4, minmax(0, 1fr)) 3.75rem;
  column-gap: 1.25rem;
  padding-block: .5rem .625rem;
  border-top: 1px solid var(--border);
  break-inside: avoid;
}
.board small { font-size: .75rem; font-weight: 400; color: var(--muted-foreground) }

.board > .heads { padding-block: .375rem; border-top: 2px solid var(--foreground); font-size: .8125rem; font-weight: 700 }
.board > .heads + div, .board > .farmer { border-top-color: var(--foreground) }
.board > .farmer { align-items: baseline; border-bottom: 2px solid var(--foreground) }

.stand .who { display: grid; grid-template-columns: 1.25rem minmax(0, 1fr); align-content: start; align-items: baseline }
.who b { font: 700 1.0625rem/1.25 var(--font-heading); overflow-wrap: anywhere }
.who i { font-weight: 400 }
.who small { grid-column: 2 }
.place { font-size: .75rem; color: var(--muted-foreground) }

.total { text-align: end }
.stand .total, .farmer .total { font: 700 1.375rem/1.1 var(--font-heading) }

.count { display: flex; align-items: baseline; gap: .375rem; margin: 0 0 .125rem; font-size: .8125rem }

/* This shortcut only shows under a pointer or the focus. A finger has the button above. */
.run { position: relative }
.stand button { position: absolute; inset: 0 0 auto auto; font-size: .75rem; opacity: 0 }
.stand .run:hover button, .stand button:focus-visible { opacity: 1 }
@media (hover: none) and (pointer: coarse), print { .stand button { display: none } }

.notes { display: grid; gap: .125rem; padding-top: .1875rem; border-top: 1px solid var(--raddle) }
.notes a { font: italic .8125rem/1.25 var(--font-heading); color: var(--raddle); text-decoration: none }
.notes b { display: inline-block }
.notes a:hover { text-decoration: underline }

.earlier { display: block; margin-top: .1875rem; line-height: 1.25 }

/* On a phone, each stand's four runs fold into two rows under its name. */
@media screen and (max-width: 52rem) {
  .board > div { grid-template-columns: repeat(2, minmax(0, 1fr)); gap: .5rem 1rem }
  .board > .heads, .blank { display: none }
  .who { grid-area: 1 / 1 / 2 / 3; padding-inline-end: 4rem }
  .total { grid-area: 1 / 2 }
  .count::before, .farmer .run::before { font-size: .75rem; color: var(--muted-foreground) }
  [data-run="1"] { --run-name: "Run 1 " }
  [data-run="2"] { --run-name: "Run 2 " }
  [data-run="3"] { --run-name: "Run 3 " }
  [data-run="4"] { --run-name: "Run 4 " }
  .count::before, .farmer .run::before { content: var(--run-name) }
}
