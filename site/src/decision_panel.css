.decision { display: flex; flex-wrap: wrap; grid-column: 1 / -1; align-items: center; gap: .75rem 1.5rem; margin: 0; padding-top: 1rem; border-top: 1px solid var(--border) }
.decided { display: flex; flex: 1 1 14rem; flex-wrap: wrap; grid-column: 1 / -1; align-items: baseline; gap: .4rem .75rem; max-width: none; margin: 0; white-space: pre-line }
form { flex: 1 }
fieldset { padding: 0; border: 0 }
footer { padding-top: 0; border: 0 }
