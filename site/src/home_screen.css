.team-cards { display: grid; grid-template-columns: repeat(auto-fill, minmax(min(100%, 20rem), 1fr)); gap: 1rem; padding: 0; list-style: none }
.team-card { display: flex; flex-direction: column; align-items: start; gap: .25rem; height: 100%; color: inherit; text-decoration: none }
.team-card:hover { border-color: var(--ring) }
.team-card > * { margin: 0 }
.team-card > .latest { display: flex; flex-wrap: wrap; justify-content: space-between; gap: .25rem 1rem; width: 100%; margin-top: auto; padding-top: 1.25rem }
