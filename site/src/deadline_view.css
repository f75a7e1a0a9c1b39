.deadline { flex-basis: 100%; margin-bottom: 0; color: var(--muted-foreground) }
