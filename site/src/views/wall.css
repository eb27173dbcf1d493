.wall {
  display: block;
  width: 100%;
  fill: none;
  stroke-linecap: round;
  stroke-linejoin: round;
  cursor: crosshair;
  touch-action: none;
}

.doodle { stroke: var(--charcoal); stroke-width: 1.6px; stroke-opacity: 0.55 }
.doodle.faint { stroke-opacity: 0.15 }
.picture, .paint { stroke: var(--paint); stroke-width: 5px }
.picture { stroke-opacity: 0.2 }
.sketch { stroke: var(--charcoal); stroke-width: 4px }
.closing { stroke: var(--charcoal); stroke-width: 2px; stroke-dasharray: 2 9 }
.home { stroke: var(--paint); stroke-width: 2.5px }
.earlier { stroke: var(--paint); stroke-width: 1.5px; stroke-dasharray: 1 5 }
.bulge { stroke: var(--gold); stroke-width: 5px }
.bulge-fill { fill: var(--gold); fill-opacity: 0.4 }
