@media print { .next-round { display: none } }
