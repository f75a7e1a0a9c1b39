svg { display: block; width: 100%; height: auto; font-size: 13px }
@media (max-width: 30rem) { svg { font-size: 17px } .marker text { font-size: 14px } }
.plot { fill: var(--muted); stroke: var(--border) }
.flag-quarter { fill: var(--flag-soft) }
.half { stroke: var(--input); stroke-dasharray: 4 4 }
.leader { stroke: var(--foreground) }
.tick { fill: var(--muted-foreground) }
.axis { fill: var(--foreground); font-weight: 600; text-anchor: middle }
.flag-name { fill: var(--flag); font-weight: 600; text-anchor: middle }
.marker circle { fill: var(--primary); stroke: var(--card); stroke-width: 1.5 }
.marker text { fill: var(--primary-foreground); font-weight: 600; text-anchor: middle; cursor: default }
.marker.flagged circle { fill: var(--flag) }
.marker.flagged text { fill: var(--on-flag) }
figcaption { color: var(--muted-foreground); font-size: .85rem; text-align: center }
