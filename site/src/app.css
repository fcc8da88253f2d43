main {
  display: grid;
  grid-template-columns: minmax(0, 1fr);
  gap: 1rem;
  max-width: 38rem;
  margin-inline: auto;
  padding: 1rem;
  overflow: clip;
  background: none;
}

header { display: flex; align-items: center; justify-content: space-between }

h1 { color: var(--gold); font-size: 1.9rem; font-weight: 400; line-height: 1 }
h1 span { display: block; margin-top: 0.3em; color: var(--pearl); font-size: 0.48em; font-style: italic; letter-spacing: 0.02em }

h2 { font: 1.5rem var(--font-heading); text-align: center }
h2 small { margin-right: 0.25em; color: var(--mist); font-size: 0.75em }

.table { margin: -1rem }
.play { display: grid; gap: 0.85rem }

/* On a wide screen, the board fills the height and everything else is stacked beside it. */
@media (min-width: 44rem) and (orientation: landscape) {
  main {
    grid-template-columns: 22rem minmax(0, 100dvh);
    grid-template-rows: 1fr auto auto auto 1fr;
    justify-content: center;
    gap: 1.25rem 3vw;
    max-width: none;
    min-height: 100dvh;
    padding: 0 1.5rem;
  }

  header { grid-row: 2 }
  h1 { font-size: 3rem }
  .play { grid-row: 3; padding-top: 1.1rem; border-top: 1px solid var(--hairline) }

  /* The list of wild patches scrolls with the shelf, in the spare row, and so moves nothing else. */
  .shelf {
    grid-area: 4 / 1 / -1;
    display: grid;
    grid-template: subgrid / 22rem;
    margin-inline: -0.25rem -1rem;
    padding-inline: 0.25rem 0;
    overflow-y: auto;
    scrollbar-width: thin;
  }

  .table { grid-area: 1 / 2 / -1; position: sticky; top: 0; display: grid; align-items: center; height: 100dvh; margin: 0 }
}
