.handbell { display: block; width: 100%; overflow: visible }
.metals { position: absolute; width: 0; height: 0 }

.groove { fill: none; stroke: #5c3608; stroke-opacity: 0.45 }
.clapper { fill: #21140a }
.leather { fill: #2a1c18; stroke: #5c463c }
.sleeve { fill: #39437f }
.glove { fill: #f6f1e7; stroke: #bdb5a6 }
.fingers { stroke: #bdb5a6; stroke-linecap: round }

.arm { transform-origin: 0 100px }
.ripple { fill: none; stroke: var(--gold); stroke-width: 2; opacity: 0; transform-origin: 0 -80px }
.ringing { filter: drop-shadow(0 0 14px #f7c76688) }

@media (prefers-reduced-motion: no-preference) {
  .ringing .arm { animation: swing 1.5s ease-out }
  .ripple { animation: ripple 1.2s ease-out }
  .ripple:nth-child(2) { animation-delay: 0.25s }
  .ripple:nth-child(3) { animation-delay: 0.5s }
}

@keyframes swing {
  6% { rotate: 9deg }
  32% { rotate: -4deg }
  64% { rotate: 2deg }
}

@keyframes ripple {
  from { opacity: 0.8 }
  to { opacity: 0; scale: 1.7; translate: 0 -34px }
}
