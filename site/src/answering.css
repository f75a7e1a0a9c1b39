.thanks { align-items: center; justify-items: center; padding-block: 3rem; text-align: center }
.thanks > :global(svg) { width: 2.5rem; height: 2.5rem }
.thanks p { max-width: 28rem }
#turnout { font-size: 1.15rem }
progress { width: 100% }
.asked { padding-inline: 1.25rem; font-size: .92rem }
.privacy { display: flex; align-items: center; gap: .9rem }
.privacy > :global(svg) { flex: none; color: var(--primary-text) }
.thanks button { align-self: center; justify-self: center }
