.thanks { align-items: center; justify-items: center; padding-block: 3rem; text-align: center }
.thanks > :global(svg) { width: 2.5rem; height: 2.5rem }
.thanks p { max-width: 28rem }
#turnout { font-size: 1.15rem }
progress { width: 100% }
.asked h2 { font-size: 1.15rem }
.asked ul { display: grid; grid-template-columns: repeat(auto-fill, minmax(min(100%, 15rem), 1fr)); gap: .6rem 1.5rem; padding: 0; list-style: none }
.asked li { margin: 0 }
.privacy { display: flex; align-items: center; gap: .9rem }
.privacy > :global(svg) { flex: none; color: var(--primary-text) }
.thanks button { align-self: center; justify-self: center }
