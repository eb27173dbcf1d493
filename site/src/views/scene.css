.scene { grid-area: scene; position: relative; overflow: hidden; border-radius: 1rem; user-select: none; -webkit-user-select: none }

/* The wall is 640 of the wide layout's 1136, so this keeps all of it on a short screen. */
.scene { justify-self: center; width: min(100%, (100svh - 1.5rem) * 1136 / 640) }

.backdrop { display: block; width: 100% }
.layer { position: absolute; will-change: transform }
.yard { inset: 0; width: 100%; pointer-events: none; fill: none; stroke-linecap: round }
