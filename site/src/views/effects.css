.splash {
  fill: #bff7ff14;
  stroke: #d8fbff;
  stroke-width: 0.06;
  opacity: 0;
  pointer-events: none;
  transform-box: fill-box;
  transform-origin: center;
  animation: spread 1.2s ease-out;
}

@keyframes spread { from { transform: scale(0.3); opacity: 0.85 } }

.radiance polygon {
  fill: var(--grout);
  fill-opacity: 0.38;
  stroke: var(--gold);
  stroke-width: 0.022;
  stroke-linejoin: round;
  animation: wash 1.1s ease-out backwards;
}

.halo { mix-blend-mode: screen }

@keyframes wash {
  from { fill: #ffe9a8; fill-opacity: 0; stroke-opacity: 0 }
  25% { fill: #ffe9a8; fill-opacity: 0.75 }
}

@media (prefers-reduced-motion: reduce) {
  .radiance polygon { animation: none }
}
