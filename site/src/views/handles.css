.pearl, .hub { fill: var(--pearl); stroke: var(--grout); stroke-width: 0.04 }
.pearl { transition: opacity 150ms }
.is-dimmed .pearl { opacity: 0.4 }
.pearls, .arrows { animation: appear 180ms ease-out }

.hovered, .chosen { fill: #fff; fill-opacity: 0.12; stroke: var(--pearl); stroke-linejoin: round }
.hovered { stroke-width: 0.03 }
.chosen { fill: none; stroke-width: 0.07 }

.arrow path { fill: var(--night); stroke: var(--pearl); stroke-width: 0.1; stroke-linejoin: round }
.arrow.is-aimed path { fill: var(--pearl); stroke: var(--night) }
.arrows:has(.is-aimed) .arrow:not(.is-aimed) { opacity: 0.8 }
.arrow text { fill: var(--pearl); font: 700 10px var(--font-sans); text-anchor: middle }
.arrow.is-aimed text { fill: var(--night) }

.sparkle { fill: var(--rose); stroke: var(--grout); stroke-width: 0.09; stroke-linejoin: round }
.is-dimmed .sparkle { opacity: 0.7 }

.beacon { fill: #ff7a6655; stroke: var(--coral); stroke-width: 0.06 }
.is-dimmed .beacon { display: none }

@media (prefers-reduced-motion: no-preference) {
  .beacon { transform-box: fill-box; transform-origin: center; animation: beckon 0.8s ease-in-out infinite alternate }
}

@keyframes beckon { to { transform: scale(1.4) } }
@keyframes appear { from { opacity: 0 } }
