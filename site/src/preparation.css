.checklist { display: grid; gap: 0; padding-block: 0.25rem; list-style: none; counter-reset: task }

.checklist > li {
  display: grid;
  grid-template-columns: auto minmax(0, 1fr) auto;
  align-items: center;
  gap: 0.1rem 1rem;
  margin: 0;
  padding-block: 1rem;
  counter-increment: task;
}

.checklist > li + li { border-top: 1px solid var(--border) }
.checklist > li > h3 { grid-area: 1 / 2 }
.checklist > li > p { grid-area: 2 / 2; color: var(--muted-foreground) }
.checklist > li > :is(a, button) { grid-area: 1 / 3 / span 2 }

.tick {
  display: grid;
  grid-area: 1 / 1 / span 2;
  place-items: center;
  width: 2rem;
  height: 2rem;
  border: 2px solid var(--wire);
  border-radius: 50%;
  color: var(--muted-foreground);
  font-weight: 600;
}

li:not(.done) > .tick::before { content: counter(task) }
.done > .tick { border-color: var(--sun); background: var(--sun); color: #2b1d00 }

@media (max-width: 40rem) {
  .checklist > li > :is(a, button) { grid-area: 3 / 2; justify-self: start; margin-top: 0.5rem }
}
