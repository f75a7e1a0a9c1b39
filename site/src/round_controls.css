.opening > :global(div) { flex-basis: 14rem }
