.thanks { align-items: center; justify-items: center; padding-block: 3rem; text-align: center }
.thanks > :global(svg) { width: 2.5rem; height: 2.5rem }
.thanks p { max-width: 28rem }
#turnout { font-size: 1.15rem }
progress { width: 100% }
.asked h2 { font-size: 1.15rem }
.asked ul { display: grid; grid-template-columns: repeat(auto-fill, minmax(min(100%, 15rem), 1fr)); gap: .6rem 1.5rem; padding: 0; list-style: none }
.asked li { margin: 0 }
.privacy { display: flex; align-items: center; gap: .9rem }
.privacy > :global(svg) { flex: none; color: var(--primary-text) }
.thanks button { align-self: center; justify-self: center }

/* On a phone, all that's above the form has to leave room for its first question. */
@media (max-width: 40rem) {
  .privacy, .asked { margin-block: .6rem 0; padding: .6rem .75rem; font-size: .87rem; line-height: 1.3 }
  .privacy > :global(svg) { display: none }
  .asked { gap: .5rem }
  .asked h2 { font-size: 1rem }
  .asked p { margin-top: .15rem; font-size: inherit; line-height: inherit }
  .asked ul { display: flex; flex-wrap: wrap; gap: .35rem .75rem }

  /* Two share a row if they fit, and a long address takes a whole one so that it isn't broken. */
  .asked li { flex: 1 1 auto; min-width: calc(50% - .375rem); max-width: 100%; line-height: 1.25 }
  .asked + .with-aside { margin-top: .6rem }
}

@media (forced-colors: active) {
  progress { forced-color-adjust: none; outline: 1px solid CanvasText; background: Canvas }
  progress::-webkit-progress-bar { background: Canvas }
  progress::-webkit-progress-value { background: Highlight }
  progress::-moz-progress-bar { background: Highlight }
}
