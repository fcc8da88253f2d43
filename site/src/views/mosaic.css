.bed { fill: #bff3f5 }

.thread, .home { fill: none; stroke: var(--gold) }
.thread-shadow, .home-shadow { fill: none; stroke: var(--grout); stroke-opacity: 0.55 }
.home, .home-shadow { stroke-linecap: round }

.bead { fill: var(--gold); stroke: var(--grout); stroke-width: 0.025 }

.frame { fill: none; stroke-linecap: round }
.frame .rim { stroke: #a98a45; stroke-width: 0.26 }
.frame .gap { stroke: var(--grout); stroke-width: 0.2 }
