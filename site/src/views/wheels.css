.rim { stroke: var(--wood); stroke-opacity: 0.8; fill: var(--wood); fill-opacity: 0.05 }
.spokes { stroke: var(--wood); stroke-opacity: 0.3 }
.arm { stroke: var(--dark-wood) }
.axle { fill: var(--dark-wood) }
.brush { fill: var(--paint); stroke: var(--plaster); stroke-width: calc(2 * var(--hairline)) }
.lit .rim, .jammed .rim { stroke-opacity: 1; fill-opacity: 0.14 }
.wedge { stroke: var(--jam) }
.halo { stroke: var(--pick); stroke-width: calc(3 * var(--hairline)); stroke-dasharray: calc(7 * var(--hairline)) }
