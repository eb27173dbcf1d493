.wall {
  --hairline: 1px;
  display: block;
  width: 100%;
  fill: none;
  stroke-linecap: round;
  stroke-linejoin: round;
  cursor: crosshair;
  touch-action: none;
}

/* A close-up would make the lines too thick to see the wheels through. */
.close { --hairline: 0.3px }

.doodle { stroke: var(--charcoal); stroke-width: calc(1.6 * var(--hairline)); stroke-opacity: 0.55 }
.doodle.faint { stroke-opacity: 0.15 }
.picture, .paint { stroke: var(--paint); stroke-width: calc(5 * var(--hairline)) }
.picture { stroke-opacity: 0.2 }
.invitation { fill: var(--charcoal); fill-opacity: 0.7; font: italic 24px var(--font-heading); text-anchor: middle }
.sketch { stroke: var(--charcoal); stroke-width: 4px }
.closing { stroke: var(--charcoal); stroke-width: 2px; stroke-dasharray: 2 9 }
.home { stroke: var(--paint); stroke-width: 2.5px }
.earlier { stroke: var(--paint); stroke-width: calc(2 * var(--hairline)); stroke-dasharray: 0 5 }
.bulge { stroke: var(--gold); stroke-width: calc(5 * var(--hairline)) }
.bulge-fill { fill: var(--gold); fill-opacity: 0.4 }
