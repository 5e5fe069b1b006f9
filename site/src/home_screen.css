.buildings {
  display: grid;
  grid-template-columns: repeat(auto-fill, minmax(min(19rem, 100%), 1fr));
  gap: 1rem;
  padding: 0;
  list-style: none;
}

.buildings li { position: relative; display: flex; flex-direction: column; gap: 0.35rem }
.buildings li:hover { border-color: var(--primary) }
.buildings h2 a { color: inherit; text-decoration: none; overflow-wrap: anywhere }

/* The link covers its whole card. */
.buildings h2 a::after { content: ""; position: absolute; inset: 0 }

.buildings h2 { margin-top: 0.6rem }
.next-step { display: flex; align-items: center; gap: 0.35rem; margin-top: auto; padding-top: 0.75rem; color: var(--primary-text); font-weight: 500 }
