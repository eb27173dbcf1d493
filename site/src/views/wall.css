.wall { display: block; width: 100%; fill: none; stroke-linecap: round; stroke-linejoin: round }
.doodle { stroke: var(--charcoal); stroke-width: 1.6px; opacity: 0.55 }
.picture, .paint { stroke: var(--paint); stroke-width: 5px }
.picture { stroke-opacity: 0.2 }
