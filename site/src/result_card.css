.result { display: grid; gap: 1.25rem 3rem; scroll-margin-top: 5rem }
.result > * { margin: 0 }
.result.flagged { border-color: var(--flag) }
@media (min-width: 46rem) { .result { grid-template-columns: 1fr 1fr } }

.about { display: flex; flex-direction: column; align-items: start; gap: .5rem }
h3 { display: flex; align-items: center; gap: .6rem }

.habit-number { display: inline-grid; flex: none; place-items: center; width: 1.6rem; height: 1.6rem; border-radius: 50%; background: var(--primary); color: var(--primary-foreground); font-size: .8rem; font-weight: 600 }
.habit-number.flagged { background: var(--flag); color: var(--on-flag) }

.bars { display: grid; gap: .8rem; align-content: start }
.reading { display: flex; justify-content: space-between; gap: 1rem; margin-bottom: .35rem; color: var(--muted-foreground) }
.reading strong { color: var(--foreground) }
.track { position: relative; height: .75rem; border-radius: 1rem; background: var(--secondary); print-color-adjust: exact }
.fill { height: 100%; border-radius: inherit; background: var(--bar) }
.result { --bar: var(--chart-1) }
.result.flagged { --bar: var(--flag) }

/* What's only imagined is hatched. */
.imagined .fill { background: repeating-linear-gradient(135deg, var(--bar) 0 2px, transparent 2px 5px); box-shadow: inset 0 0 0 1px var(--bar) }

/* The halfway mark. */
.track::after { content: ""; position: absolute; inset-block: -.25rem; inset-inline-start: 50%; border-inline-start: 2px solid var(--foreground); translate: -1px }

@media (forced-colors: active) {
  .track { --bar: Highlight; outline: 1px solid CanvasText }
  .fill { forced-color-adjust: none }
}
