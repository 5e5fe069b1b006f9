.chosen { display: grid; padding-block: 0.35rem }
.chosen, .wrapping { white-space: normal; overflow-wrap: anywhere }
.job-total { display: flex; justify-content: space-between; max-width: none; margin-top: -0.5rem; font-size: 1.15rem; font-weight: 700 }

@media print {
  .print { display: none }
  .job-sheet :global(tr) { break-inside: avoid }
}
