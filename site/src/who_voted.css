.who-voted { --gap: 0.75rem }
.lot-list { display: grid; gap: 0.25rem }

/* Entries run across the page, so that a small building's fit on the same sheet as its job. */
ul { display: flex; flex-wrap: wrap; gap: 0.25rem 1.5rem; max-width: none; margin: 0; padding: 0; list-style: none }
li { margin: 0; line-height: 1.3; overflow-wrap: anywhere }

@media print {
  .who-voted { --gap: 0.5rem }
  hgroup p { display: none }
  :is(h2, h3) { break-after: avoid }
  li { font-size: 0.8rem; break-inside: avoid }
}
