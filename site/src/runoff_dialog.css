.runoff-dialog { width: 48rem }
form { max-width: none; grid-template-columns: minmax(0, 1fr) }
.terms { display: grid; grid-template-columns: auto minmax(0, 1fr); align-items: baseline; gap: 0.4rem 1rem }
.terms, .terms > *, .locked-owners { margin: 0; overflow-wrap: anywhere }
.terms dt { white-space: nowrap }
