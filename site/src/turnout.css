.card { --gap: 0.75rem }
.card h3 { font-size: 1.1rem }
.waiting { border-color: var(--sun); background: var(--sun-wash) }

.suns { display: flex; flex-wrap: wrap; gap: 0.35rem; color: var(--wire) }
.suns :global(svg) { width: 2rem; height: 2rem }
.lit { color: var(--sun) }
.lit :global(svg) { fill: currentColor }
