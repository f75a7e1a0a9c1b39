.question { display: flex; flex-wrap: wrap; align-items: start; gap: 1rem 2.5rem }
.question > * { margin: 0 }
.question hgroup { flex-basis: 100% }
.question h2 { font-size: 1.2rem }
fieldset { min-width: 11.5rem; padding: 0; border: 0 }
legend { font-size: .92rem; font-weight: 400 }
.typed-guess { width: 8rem }
footer { align-items: center }
footer > span { margin-inline-end: auto }
