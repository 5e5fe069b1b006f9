.every-question { margin-top: 1rem }
.tied { flex: none; background: var(--sun); color: #2b1d00 }

.votes { display: flex; align-items: center; gap: 0.6rem; font-size: 0.8rem; print-color-adjust: exact }
.vote-count { min-width: 3.6em; text-align: end; white-space: nowrap }
.bar { flex: 1; height: 0.45rem; overflow: hidden; border-radius: 1rem; background: color-mix(in srgb, var(--wire) 45%, transparent) }
.bar > span { display: block; height: 100%; border-radius: inherit; background: var(--muted-foreground) }
:global(.won > .answer) .bar > span { background: var(--sun) }

@media print { .every-question { break-before: page } }
