.wilfred { position: absolute; bottom: 0; left: 58%; width: 62%; overflow: visible; pointer-events: none }

.skin { fill: #efbb9b }
.hair { fill: #f4f2ee }
.brows { fill: none; stroke: #f4f2ee; stroke-width: 3.5; stroke-linecap: round }
.line { fill: none; stroke: #4b3226; stroke-width: 1.6; stroke-linecap: round }
.snore { fill: #dfe3ff; font-family: var(--font-heading); font-style: italic }

@media (prefers-reduced-motion: no-preference) {
  .wilfred { animation: surface 0.5s ease-out }
  .snore { animation: snore 1.4s ease-in-out infinite alternate }
  .snore:last-child { animation-delay: -0.7s }
}

@keyframes surface { from { translate: 0 100% } }
@keyframes snore { to { opacity: 0.35; translate: 2px -4px } }
