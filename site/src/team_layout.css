.team-nav { display: flex; gap: 1.5rem; border-bottom: 1px solid var(--border) }
.team-nav a { margin-bottom: -1px; padding-block: .5rem; border-bottom: 2px solid transparent; color: var(--muted-foreground); font-weight: 500; text-decoration: none }
.team-nav a:hover { color: var(--foreground) }
.team-nav a[aria-current] { border-color: var(--primary-text); color: var(--foreground) }
.team-name { display: flex; align-items: center; gap: .5rem }
.team-name button { flex: none; color: var(--muted-foreground) }

/* Stet's look highlights the current one, and a transparent border would be drawn. */
@media (forced-colors: active) {
  .team-nav a { padding-inline: .5rem; border-bottom: 0 }
  .team-nav a[aria-current] { color: HighlightText }
}
