form { max-width: none }

.owner-fields { display: grid; gap: 0.75rem }

@media (min-width: 40rem) { .owner-fields { grid-template-columns: 3fr 7rem 4fr } }
