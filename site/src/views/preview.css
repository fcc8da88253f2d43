.preview { stroke-linecap: round; stroke-linejoin: round }

.stage {
  fill: #fff;
  fill-opacity: 0;
  stroke: var(--pearl);
  stroke-width: 0.035;
  animation: swell 1.4s ease-out infinite;
}

.shade { fill: var(--grout); fill-opacity: 0.45 }
.course { fill: none; stroke: var(--pearl); stroke-width: 0.1; stroke-dasharray: 0 0.2 }
.landing { fill: var(--gold); fill-opacity: 0.35; stroke: var(--gold); stroke-width: 0.06; stroke-dasharray: 0.12 0.13 }
.stop { fill: none; stroke: var(--coral); stroke-width: 0.15 }

@keyframes swell { 20% { fill-opacity: 0.25 } }

@media (prefers-reduced-motion: reduce) {
  .stage { animation: none }
}
