.face { stroke: var(--grout); stroke-width: 0.045; stroke-linejoin: round }
.bevel { fill: #fff; fill-opacity: 0.03; stroke: #fff; stroke-opacity: 0.13; stroke-width: 0.014 }

.gold .face { fill: #dc9c22 }
.gold .facet { fill: #ffd766 }
.gold .bevel { stroke-opacity: 0.5 }
