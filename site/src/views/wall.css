.wall { display: block; width: 100%; fill: none; stroke-linecap: round; stroke-linejoin: round }
.doodle { stroke: var(--charcoal); stroke-width: 1.6px; opacity: 0.55 }
.picture { stroke: var(--paint); stroke-width: 5px }
