.headline h2 { font-family: var(--font-heading); font-size: 1.75rem }
