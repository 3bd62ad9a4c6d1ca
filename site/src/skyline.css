.skyline { display: grid; grid-template-rows: 20px minmax(118px, 1fr) 20px; flex: 1; container-type: inline-size }

/* The picture takes the room that it's given, and never asks for more. */
svg { width: 100%; height: 0; min-height: 100%; border-bottom: 1px solid var(--blue) }

.sounding { fill: var(--blue) }
.own { fill: var(--gold) }
.covered { fill: var(--covered) }
.pointer { stroke: var(--gold); stroke-opacity: 0.35; stroke-dasharray: 1 3; vector-effect: non-scaling-stroke }

.labels { position: relative; color: var(--muted-foreground); font-size: 0.75rem }
.labels span { position: absolute; top: 3px; translate: -50%; line-height: 1; white-space: nowrap }
.tones, .picked { color: var(--gold) }

/* Names that are a tone apart would collide in a narrow picture, so they take two rows. */
@container (width < 640px) {
  .notes span:nth-child(even) { top: 15px }
  .notes { font-size: 0.68rem }
  .octave { display: none }
}
