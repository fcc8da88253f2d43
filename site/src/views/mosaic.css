.bed { fill: #bff3f5 }

.thread { fill: none; stroke: var(--gold); stroke-width: 0.05 }
.thread-shadow { fill: none; stroke: var(--grout); stroke-opacity: 0.55; stroke-width: 0.12 }

.home {
  fill: none;
  stroke: var(--gold);
  stroke-width: 0.06;
  stroke-dasharray: 0 0.125;
  stroke-linecap: round;
}

.bead { fill: var(--gold); stroke: var(--grout); stroke-width: 0.025 }

.frame { fill: none; stroke-linecap: round }
.frame .rim { stroke: #a98a45; stroke-width: 0.26 }
.frame .gap { stroke: var(--grout); stroke-width: 0.2 }
