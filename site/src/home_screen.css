.team-cards { display: grid; grid-template-columns: repeat(auto-fill, minmax(min(100%, 18rem), 1fr)); gap: 1rem; padding: 0; list-style: none }
.team-card { display: flex; flex-direction: column; align-items: start; gap: .25rem; height: 100%; color: inherit; text-decoration: none }
.team-card:hover { border-color: var(--ring) }
