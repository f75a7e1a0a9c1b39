.chips { display: flex; flex-wrap: wrap; gap: .4rem }
.chips small { flex-basis: 100% }
.chips button { max-width: 100%; height: auto; border-radius: 1rem; font-weight: 400; text-align: start; white-space: normal }
