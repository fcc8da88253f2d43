.preview { stroke-linecap: round; stroke-linejoin: round }

.stage {
  fill: #fff;
  fill-opacity: 0.14;
  stroke: var(--pearl);
  stroke-width: 0.035;
  animation: swell 1.4s ease-out infinite;
}

.next-thread { fill: none; stroke: #fff1c2; stroke-width: 0.045; stroke-dasharray: 0.1 0.11 }
.landing { fill: var(--gold); fill-opacity: 0.5; stroke: var(--gold); stroke-width: 0.06 }
.stop { fill: none; stroke: var(--coral); stroke-width: 0.15 }

@keyframes swell { 20% { fill-opacity: 0.38 } }

@media (prefers-reduced-motion: reduce) {
  .stage { animation: none }
}
