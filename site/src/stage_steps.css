ol { display: flex; gap: .6rem; margin: 0; padding: 0; list-style: none }
li { display: flex; align-items: center; gap: .45rem; margin: 0; color: var(--muted-foreground); white-space: nowrap }
li + li::before { content: ""; width: 1.1rem; margin-inline-end: .15rem; border-top: 1px solid var(--input) }
.mark { display: grid; place-items: center; width: 1.6rem; height: 1.6rem; border-radius: 50%; background: var(--secondary); font-size: .8rem; font-weight: 600 }
li[aria-current] { color: var(--foreground); font-weight: 600 }
li[aria-current] .mark { background: var(--primary); color: var(--primary-foreground) }
