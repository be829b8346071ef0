article {
  display: grid;
  align-content: start;
  gap: .75rem 2.5rem;
  padding-top: .625rem;
  border-top: 1px solid var(--foreground);
  break-inside: avoid;
  scroll-margin-top: 5rem;
}
article > :global(*) { margin: 0 }
h3 { margin: 0; font: 700 1.25rem/1.2 var(--font-heading) }
hgroup p { font-size: .8125rem }

/* An open claim takes a whole row, so that on a wide screen its drawing is large enough to judge. */
article.open { grid-column: 1 / -1; border-top: 2px solid var(--raddle) }
@media (min-width: 52rem) {
  article.open { grid-template-columns: minmax(0, 2fr) minmax(0, 3fr) }
  article.open > * { grid-column: 1 }
  article.open > :global(.comparison) { grid-area: 1 / 2 / 4; padding-top: .25rem }

  /* A recount's drawing can be several rows deep, and its words stay together at the top. */
  article.recount.open { grid-template-rows: auto auto 1fr; align-items: start }
}

.trail { display: grid; gap: .375rem; padding: 0; list-style: none; font-size: .8125rem }
.trail li { margin: 0 }
q { display: block; font: italic 1rem/1.35 var(--font-heading); overflow-wrap: anywhere }

.lapsed, .shifts { font-size: .875rem }
.shifts { font-weight: 700 }

footer { display: flex; flex-wrap: wrap; align-items: center; gap: .5rem }
footer p { margin: 0 auto 0 0; font: italic 700 1rem var(--font-heading) }
.next { color: var(--raddle) }
