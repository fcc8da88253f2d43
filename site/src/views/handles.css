.pearl, .hub { fill: var(--pearl); stroke: var(--grout); stroke-width: 0.04 }
.pearl { transition: opacity 150ms }
.is-dimmed .pearl { opacity: 0.4 }
.pearls, .arrows { animation: appear 180ms ease-out }

.hovered, .chosen { fill: #fff; fill-opacity: 0.12; stroke: var(--pearl); stroke-linejoin: round }
.hovered { stroke-width: 0.03 }
.chosen { fill: none; stroke-width: 0.07 }

.arrow path { fill: var(--night); stroke: var(--pearl); stroke-width: 0.1; stroke-linejoin: round }
.arrow.is-aimed path { fill: var(--pearl); stroke: var(--night) }
.arrows:has(.is-aimed) .arrow:not(.is-aimed) { opacity: 0.8 }
.arrow text { fill: var(--pearl); font: 700 10px var(--font-sans); text-anchor: middle }
.arrow.is-aimed text { fill: var(--night) }

@keyframes appear { from { opacity: 0 } }
