nav {
  display: grid;
  grid-template-columns: repeat(6, 1fr);
  gap: 0.4rem;
  padding-top: 1.25rem;
  border-top: 1px solid var(--hairline);
}

.choice { position: relative; flex-direction: column; gap: 0.15rem; height: 3.2rem; padding: 0; font-size: 0.62rem }
.choice b { font: 1.15rem/1.1 var(--font-heading); font-variant-numeric: lining-nums }
nav .choice[aria-current="true"] { box-shadow: inset 0 0 0 1px var(--gold); color: var(--gold) }
.medal { position: absolute; top: 0.15rem; right: 0.05rem; display: flex; color: var(--gold) }
.medal :global(svg) { width: 0.9rem; height: 0.9rem }
.wild { grid-column: 1 / -1; min-height: 2.6rem }

/* The open puzzle's button keeps its own colors, and gold is faint in a light theme. */
@media (forced-colors: active) {
  nav .choice[aria-current="true"] { color: CanvasText }
}
