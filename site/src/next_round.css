@media print { .run-again { display: none } }
