.back {
  display: inline-flex;
  align-items: center;
  gap: 0.15rem;
  margin-inline-start: -0.25rem;
  color: var(--muted-foreground);
  font-size: 0.875rem;
  text-decoration: none;
}

.ballot-heading h1 { font-size: 2rem; overflow-wrap: anywhere }
.ballot-body { --gap: 1.5rem }

@media print {
  .back, .previous-round, :global([role=tablist]) { display: none }
  .ballot-heading h1 { font-size: 1.5rem }
  .ballot-body { --gap: 1rem }
}
