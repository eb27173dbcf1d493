.track { stroke: light-dark(#dcb878, #3e384b); stroke-width: 30 }
.frame { stroke: light-dark(#a97a48, #6f5540); stroke-width: 11 }
.brace { stroke-width: 7 }
.shaft, .sweep, .peg { stroke: light-dark(#74481f, #a07a4e); stroke-width: 6 }
.shaft { stroke-width: 11 }
.felloe { stroke: light-dark(#96602c, #c0935c); stroke-width: 9 }
.shadow { fill: #3a200a26 }
.stone { fill: light-dark(#c2b19b, #77738a) }
.mortar, .coping { stroke: light-dark(#998771, #55526a); stroke-width: 1.5 }
.coping { fill: light-dark(#e2d6c3, #9692a6) }
.depths { fill: light-dark(#5b5046, #25243a) }
.water { fill: light-dark(#4b92c4, #4670b0) }
.pulley { fill: light-dark(#553315, #d9b583) }

/* The dashes repeat a whole number of times in a lap, so the rope doesn't jump. */
.strands { stroke: var(--wood); stroke-opacity: 0.6; stroke-width: 2; stroke-dasharray: 8 4 }
