.hero { display: grid; gap: 2rem 4rem; align-items: start; padding-block: 1rem }
.pitch h1 { margin-bottom: 1rem; font-size: clamp(2.3rem, 6vw, 3.6rem); line-height: 1.05 }
.pitch em { display: block; color: var(--flag) }
.pitch p { max-width: 34rem; font-size: 1.15rem }

.steps { display: grid; gap: 1.25rem 1.5rem; margin: 0; padding: 0; list-style: none }
.steps li { display: grid; gap: .25rem; align-content: start; margin: 0; padding-top: .75rem; border-top: 2px solid var(--primary-text) }

@media (min-width: 52rem) {
  .hero { grid-template-columns: minmax(0, 1fr) 22rem }
  .hero > .stack { grid-area: 1 / 2 / span 2 }
  .steps { grid-template-columns: repeat(3, 1fr) }
}
