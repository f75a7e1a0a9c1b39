.nominating { display: grid; gap: 2rem 3rem; align-items: start }
@media (min-width: 52rem) { .nominating { grid-template-columns: minmax(0, 1fr) 24rem } }
