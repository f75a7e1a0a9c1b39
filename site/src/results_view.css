.headline h2 { font-family: var(--font-heading); font-size: 1.75rem }

.overview { display: grid; gap: 1.5rem 3rem; align-items: center }
.overview > * { margin: 0 }
.overview > :global(figure) { align-self: start; margin: 0 }
@media (min-width: 46rem) { .overview { grid-template-columns: minmax(0, 1.15fr) minmax(0, 1fr) } }
@media (min-width: 46rem) { .overview > :global(figure) { position: sticky; top: 4.5rem } }

.legend { padding: 0; list-style: none }
.legend li { margin: 0 }
.legend li + li { border-top: 1px solid var(--border) }
.legend a { display: flex; flex-wrap: wrap; align-items: center; gap: .25rem .6rem; padding-block: .6rem; color: inherit; text-decoration: none }
.legend .name { flex: 1 1 8rem; font-weight: 500 }
.legend a:hover .name { text-decoration: underline }
