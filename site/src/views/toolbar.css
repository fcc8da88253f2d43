.tools { display: flex }
button { width: 2.5rem; height: 2.5rem; color: var(--mist) }
button[aria-pressed="true"] { background: var(--glass); color: var(--gold) }
button :global(svg) { width: 1.3rem; height: 1.3rem }
