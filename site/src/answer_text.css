.answer-text { display: grid; flex: 1; grid-template-columns: 1fr auto; gap: 0.1rem 0.75rem; overflow-wrap: anywhere }
.answer-text small { grid-column: 1 / -1; color: var(--muted-foreground); font-weight: normal }
.added-price { font-variant-numeric: tabular-nums; white-space: nowrap }
