.verdict {
  display: flex;
  flex-wrap: wrap;
  align-items: end;
  justify-content: space-between;
  gap: 1.5rem 3rem;
  padding: clamp(1.25rem, 4vw, 2.25rem);
  border-radius: calc(var(--radius) * 2);
  background: radial-gradient(28rem 16rem at 100% 0, rgb(240 167 20 / 0.3), transparent), var(--panel);
  color: white;
  print-color-adjust: exact;
}

.verdict > div { display: grid; flex: 1 1 20rem; gap: 0.4rem }
.verdict > .sum { flex: 0 1 auto }
.verdict h2 { color: inherit; font-size: clamp(1.5rem, 4vw, 2.1rem); line-height: 1.2; overflow-wrap: anywhere }
.verdict h2 span { display: inline-block } /* so an answer wraps only if it's too long for a line */
.verdict strong { font: 700 clamp(2.2rem, 6vw, 3rem) / 1 var(--font-heading) }
.kicker { color: #ffd57a; font-size: 0.8rem; font-weight: 600; letter-spacing: 0.06em; text-transform: uppercase }

.tie-notice { display: grid; gap: 0.4rem; overflow-wrap: anywhere }
.tie-notice, .tie-notice p { max-width: none }
.unfinished { font-weight: 600 }

@media print {
  .verdict { padding-block: 1rem }
  .tie-notice { padding-block: 0 }
}
