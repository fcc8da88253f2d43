.splash {
  fill: #bff7ff14;
  stroke: #d8fbff;
  stroke-width: 0.06;
  opacity: 0;
  pointer-events: none;
  transform-box: fill-box;
  transform-origin: center;
  animation: spread 1.2s ease-out;
}

@keyframes spread { from { transform: scale(0.3); opacity: 0.85 } }
