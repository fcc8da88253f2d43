.scores { display: grid; grid-template-columns: repeat(5, 1fr); gap: 0; margin: 0; text-align: center }
.scores div + div { border-left: 1px solid var(--hairline) }
dt { color: var(--mist); font-size: 0.72rem; letter-spacing: 0.1em; text-transform: uppercase }
.scores dd { margin: 0; font: 2.1rem/1.2 var(--font-heading); font-variant-numeric: lining-nums }
#beads { color: var(--gold) }

/* Its height is steady, so that the buttons below don't move as the words change. */
.advice {
  display: flex;
  flex-wrap: wrap;
  align-items: center;
  align-content: center;
  justify-content: center;
  gap: 0.5rem;
  min-height: 6.25rem;
  padding: 0.6rem 1rem;
  border: 1px solid var(--hairline);
  border-radius: 0.75rem;
  background: var(--glass);
  text-align: center;
}

.advice p { margin: 0; font-size: 0.95rem; text-wrap: balance }
.advice.is-won { border-color: var(--gold) }
.advice.is-won p { order: -1; flex-basis: 100% }

.stars { display: inline-flex; color: #ffffff30 }
.stars span { display: flex }
.stars :global(svg) { width: 1.1em; height: 1.1em; fill: currentColor; stroke: none }
.stars .is-lit { color: var(--gold) }

/* With only one color to draw in, a star that hasn't been earned is hollow. */
@media (forced-colors: active) {
  .stars, .stars .is-lit { color: inherit }
  .stars :not(.is-lit) > :global(svg) { fill: none; stroke: currentColor; stroke-width: 1.5 }
}

.controls { display: grid; grid-auto-flow: column; grid-auto-columns: 1fr; gap: 0.4rem }
.controls button { flex-direction: column; min-height: 2.6rem; padding: 0 0.2rem; gap: 0.1rem; font-size: 0.8rem; line-height: 1.1; white-space: nowrap }
.controls button[aria-pressed="true"] { box-shadow: inset 0 0 0 1px var(--rose); color: var(--rose) }

@media (max-width: 23rem) {
  .controls { gap: 0.2rem }
  .controls button { padding: 0 0.1rem }
}

/* This has a steady height too. */
.aid { display: flex; align-items: center; justify-content: space-between; height: 1.5rem; margin-block: -0.45rem }
.aid p { margin: 0; white-space: nowrap }
#mark { color: var(--mist); font-size: 0.8rem }
#mark b { padding: 0.1rem 0.5rem; border-radius: 1rem; background: var(--mist); color: var(--night) }
.aid dl { display: flex; align-items: baseline; gap: 0.4rem; margin: 0 }
#knots { margin: 0; color: var(--rose); font: 1.5rem/1 var(--font-heading); font-variant-numeric: lining-nums }
