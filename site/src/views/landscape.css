/* In dark mode it's night, and the sun is the moon. */
.zenith { stop-color: light-dark(#8fc8e8, #0d1230) }
.horizon { stop-color: light-dark(#fdeccb, #3b3d6b) }
.star { fill: light-dark(transparent, #d8dcf5) }
.sun { fill: light-dark(#ffe59a, #f0eedc); stroke: light-dark(#fff4cc66, #f0eedc1c); stroke-width: 28; paint-order: stroke }
.cloud { fill: light-dark(#ffffffcc, #3a4070) }
.far-hills { fill: light-dark(#c3c6b4, #2e3458) }
.near-hills { fill: light-dark(#b4b877, #28384a) }
.ground { fill: light-dark(#ebcd95, #494256) }
.olive { fill: light-dark(#7f9460, #1e3038) }
.cypress { fill: light-dark(#55744d, #172730) }
.trunk { fill: none; stroke: light-dark(#755a3c, #1b1c28); stroke-width: 5 }
.tuft { fill: none; stroke: light-dark(#98a05a, #5c6b62); stroke-width: 2; stroke-linecap: round }
.shade { fill: light-dark(#6b42201f, #00000040) }
.plaster { fill: var(--plaster) }
.footing { fill: light-dark(#cdb48c, #35364c) }
.bricks { stroke: light-dark(#f3e2cd, #30334b); stroke-width: 11 }
.roof { fill: light-dark(#c8643c, #74413c); stroke: light-dark(#9c4526, #4a2a2e); stroke-width: 1.5 }
.roof.faded { fill: light-dark(#d67b4e, #824d43) }
