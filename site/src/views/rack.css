.rack { grid-area: rack }
.caption { display: flex; align-items: center; justify-content: space-between; gap: 0.5rem }
.caption button { flex: none }
.caption [aria-expanded="true"] { border-color: var(--pick); color: var(--pick) }
p { margin: 0; font-size: 0.8rem }
.pegs { display: flex; gap: 0.25rem; padding: 0.25rem 0.2rem 0.4rem; overflow-x: auto; scrollbar-width: thin }
.tile { flex: 0 0 3.3rem; padding-top: 0.15rem; font-size: 0.8rem; white-space: nowrap }
.tile[aria-current] { border-color: var(--pick); box-shadow: 0 0 0 1.5px var(--pick) }
svg { grid-area: 1 / 1; width: 2.5rem; height: 2.5rem; margin-top: 0.45rem; contain: strict }

/* These share the wheel's cell, since positioning hundreds of them would slow every frame. */
.place, .changed { grid-area: 1 / 1; align-self: start; margin-inline: 0.15rem; line-height: 1 }
.place { justify-self: start; font-size: 0.65rem; font-weight: 600 }
.changed { justify-self: end; color: var(--paint); font-size: 0.7rem }
.tile:has(.changed) { background: color-mix(in srgb, var(--paint) 14%, var(--plaster)) }
