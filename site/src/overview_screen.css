.principles { display: grid; gap: 0.9rem; padding: 0; list-style: none }
.principles li { display: flex; gap: 0.75rem; margin: 0 }
.principles :global(svg) { flex: none; width: 1.25rem; height: 1.25rem; color: var(--primary-text) }
