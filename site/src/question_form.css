.question-dialog { width: 38rem }
.question-dialog form { max-width: none }

.answer-heads { display: flex; justify-content: space-between; margin-bottom: -0.5rem; font-weight: 500 }

.answer-fields {
  display: grid;
  grid-template-columns: minmax(0, 1fr) minmax(7.75rem, 28%) auto;
  align-items: start;
  gap: 0.5rem;
  padding: 0.75rem;
  border-radius: var(--radius);
  background: var(--muted);
}

.answer-fields input { width: 100% }
.answer-detail { grid-column: 1 / -1 }
