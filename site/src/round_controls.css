.opening > :global(div) { flex-basis: 14rem }
@media (max-width: 40rem) { .opening > :global(div) { flex-basis: 100% } .opening > button { margin-top: 0 } }
