.scene { grid-area: scene; position: relative; overflow: hidden; border-radius: 1rem; user-select: none; -webkit-user-select: none }
.backdrop { display: block; width: 100% }
.layer { position: absolute; will-change: transform }
.yard { inset: 0; width: 100%; pointer-events: none; fill: none; stroke-linecap: round }
