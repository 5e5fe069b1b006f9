.opening-dialog { width: 48rem }
form { max-width: none; grid-template-columns: minmax(0, 1fr) }
.locked-owners { margin: 0; overflow-wrap: anywhere }

/* The rest is only for a runoff. */
.scrolling { display: grid; grid-template-columns: minmax(0, 1fr); grid-auto-rows: max-content; gap: 1rem }
.terms { display: grid; grid-template-columns: auto minmax(0, 1fr); align-items: baseline; gap: 0.4rem 1rem }
.terms, .terms > * { margin: 0; overflow-wrap: anywhere }
.terms dt { white-space: nowrap }

/* The buttons have a row of their own, so they stay in view and cover nothing. */
@media screen {
  .runoff-dialog[open] { display: flex; flex-direction: column; padding: 0 0 0.75rem }
  .runoff-dialog form { display: flex; flex-direction: column; gap: 0; min-height: 0 }
  .scrolling { overflow-y: auto; padding: 1.5rem }
  .runoff-dialog footer { margin: 0; padding: 0.75rem 1.5rem 0; border-top: 1px solid var(--border) }
  .runoff-dialog form > :global(.form-error) { margin: 0.75rem 1.5rem 0 }
}
