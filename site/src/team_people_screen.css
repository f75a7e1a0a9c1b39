.invite-link { flex: 1 1 18rem; width: auto; color: var(--muted-foreground) }
