/* An answer's follow-up goes underneath it, or beside it wherever there's room. */
.tree { --box: 17rem; --indent: 1.1rem; --link: 1.5rem; overflow-x: auto; padding: 2px }

@media screen { .branch { container-type: inline-size; min-width: 13rem } }

.branch ul { margin: 0; padding: 0; list-style: none }

.question {
  display: flex;
  align-items: start;
  justify-content: space-between;
  gap: 0.25rem;
  max-width: var(--box);
  min-height: 2.8rem;
  padding: 0.7rem 0.85rem;
  border-radius: var(--radius);
  background: var(--panel);
  color: white;
  overflow-wrap: anywhere;
  print-color-adjust: exact;
}

.question h3 { margin: 0; color: inherit; font-size: 1rem; line-height: 1.35 }
.question p { margin: 0.2rem 0 0; font-size: 0.8rem; opacity: 0.85 }
:is(.passed-by, .out > .branch) > .question { background: var(--muted); color: var(--foreground) }

li {
  --line: 2px solid var(--wire);
  position: relative;
  display: grid;
  grid-template-columns: minmax(0, calc(var(--box) - var(--indent) - 0.5rem)) minmax(0, 1fr);
  align-items: start;
  padding: 0.6rem 0 0 calc(var(--indent) + 0.5rem);
}

/* One line runs down past the answers, and another bends from it into each. */
li::before, li:not(:last-child)::after {
  content: "";
  position: absolute;
  top: 0;
  left: 0.75rem;
  border-left: var(--line);
}

li::before { z-index: 1; width: calc(var(--indent) - 0.25rem); height: 2rem; border-bottom: var(--line); border-bottom-left-radius: 0.6rem }
li:not(:last-child)::after { bottom: 0 }
li.won::before, li:has(~ .won)::after { z-index: 2; border-color: var(--sun) }

.answer {
  position: relative;
  display: grid;
  gap: 0.5rem;
  padding: 0.6rem 0.8rem;
  border: 1px solid var(--border);
  border-radius: var(--radius);
  background: var(--card);
}

.won > .answer { border-color: var(--sun); background: var(--sun-wash); box-shadow: 0 0 0 1px var(--sun) }
.passed-by .answer { background: none }

.mark { justify-self: start; white-space: normal }
.out > .answer { border-style: dashed; background: none; color: var(--muted-foreground) }

li > :is(.branch, .ending) { grid-column: 1 / -1 }
li > .branch { margin-top: 0.6rem }

/* A short line joins an answer to its follow-up. */
li:has(> .branch) > .answer::after {
  content: "";
  position: absolute;
  top: calc(100% + 1px);
  left: calc(0.75rem - 1px);
  height: 0.6rem;
  border-left: var(--line);
}

li.won > .answer::after { border-color: var(--sun) }

.ending { display: flex; flex-wrap: wrap; align-items: center; gap: 0.1rem 0.5rem; padding: 0.25rem 0.8rem 0 }
.ending-total { color: var(--muted-foreground); font-size: 0.875rem; white-space: nowrap }
.ending-total b { color: var(--foreground); font-variant-numeric: tabular-nums }

/* A narrow window has no columns to line up with, so its boxes fill it. */
@media (max-width: 40rem) { .tree { --box: 40rem } }

@container (min-width: 28rem) {
  @media (min-width: 40.01rem) {
    li > .ending { grid-column: 2; min-height: 2.7rem; padding: 0 0 0 0.8rem }
  }
}

@container (min-width: 38rem) {
  li > .branch { grid-column: 2; margin: 0 0 0 var(--link) }

  li:has(> .branch) > .answer::after {
    top: calc(1.4rem - 3px);
    left: calc(100% + 1px);
    width: var(--link);
    height: 0;
    border-top: var(--line);
  }

  li.won > .answer::after { border-color: var(--sun) }
}

.place, .onward { display: none }

/* Paper can't scroll, so nothing is indented there. The questions are one list, in the order of their
   numbers, and each has its answers right below it. */
@media print {
  .tree { display: flex; flex-direction: column; overflow: visible }
  .branch, ul, li { display: contents }
  li::before, li:not(:last-child)::after, li:has(> .branch) > .answer::after { content: none }
  .question, .answer, .ending, .onward { order: var(--number); break-inside: avoid }

  .question { max-width: none; margin-top: 0.75rem; padding-block: 0.45rem; break-after: avoid }
  .question p { max-width: none; opacity: 1 }
  .place { display: block; color: inherit }

  .answer, .ending, .onward { margin-left: var(--indent) }
  .answer { position: static; grid-template-columns: minmax(0, 1fr) 13rem; align-items: baseline; gap: 1.5rem; margin-top: 0.35rem; padding-block: 0.35rem }
  .won > .answer { border-left-width: 0.4rem }
  .ending, .onward { padding: 0.1rem 0.8rem 0; break-before: avoid }
  .onward { display: block; color: var(--muted-foreground); font-size: 0.875rem }
}
