.help { width: min(58rem, 100vw - 2rem); max-width: none; background: var(--dusk) }

header { display: flex; align-items: center; justify-content: space-between }
h2 { color: var(--gold); font: 1.8rem var(--font-heading) }
h3 { margin: 0.4rem 0 0; font: 1.25rem var(--font-heading) }
p { margin: 0; color: #ccd5ea }

.lessons { display: grid; grid-template-columns: repeat(auto-fit, minmax(14rem, 1fr)); gap: 1.5rem }
section { display: grid; align-content: start; gap: 0.6rem }
section > svg, .medal { width: 100%; height: 11rem; padding: 0.6rem; border-radius: 0.75rem; background: var(--night) }

.becomes { fill: none; stroke: var(--mist); stroke-width: 0.06; stroke-linecap: round }
.hub { fill: var(--pearl); stroke: var(--grout); stroke-width: 0.04 }
.wanted { fill: none; stroke: var(--gold); stroke-width: 0.05 }
.medal { display: grid; place-items: center; color: var(--gold) }
.medal :global(svg) { width: 5rem; height: 5rem; stroke-width: 1.2 }

@media (min-width: 52rem) {
  .knots { grid-column: span 2 }
  .knots > svg, .medal { height: 16rem }
}
