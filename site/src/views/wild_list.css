ul { max-height: 14rem; margin: 0.3rem 0 0; padding: 0; overflow-y: auto; list-style: none }
li { margin: 0; padding-block: 0.125rem }

button { display: grid; grid-template-columns: 1fr auto 4.75rem; width: 100%; height: 2.25rem; text-align: end }
button:focus-visible { outline-offset: -3px }
button span { text-align: start }
button b { font: 1.05rem var(--font-heading); font-variant-numeric: lining-nums }
button small { color: var(--mist) }
.records { display: grid }
.records small { line-height: 1.15 }
li button[aria-current="true"] { box-shadow: inset 0 0 0 1px var(--gold); color: var(--gold) }

/* Here the whole shelf scrolls, and the list's length doesn't count toward the page's. */
@media (min-width: 44rem) and (orientation: landscape) {
  ul { contain: size; max-height: none; margin-top: -0.95rem; overflow: visible }
}
