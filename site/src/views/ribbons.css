.ribbon { fill: none; stroke-width: 0.04; stroke-linecap: round }
.ribbon[data-family="0"] { stroke: #ff9d8a }
.ribbon[data-family="1"] { stroke: #c8f29a }
.ribbon[data-family="2"] { stroke: #d9a8ff }
.ribbon[data-family="3"] { stroke: #8fe3ff }
.ribbon[data-family="4"] { stroke: #ffffff }

.crossing { fill: var(--gold); stroke: var(--grout); stroke-width: 0.05 }
