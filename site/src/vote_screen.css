form { max-width: none }

.your-way { position: sticky; top: 5rem }
.your-way button { width: 100% }
.your-way dl { display: grid; gap: 0.4rem; margin: 0 }
.your-way dl > div { display: flex; justify-content: space-between; gap: 1rem }
.your-way dt { color: inherit; font: inherit; overflow-wrap: anywhere }
.your-way dd { margin: 0; font-variant-numeric: tabular-nums }
.sum { padding-top: 0.5rem; border-top: 1px solid var(--border); font-size: 1.15rem; font-weight: 600 }

.settled-steps { --gap: 0.75rem; background: var(--muted); overflow-wrap: anywhere }
.settled-steps h3 { font-size: 1.15rem }
