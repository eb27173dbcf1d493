.rack { grid-area: rack }
p { margin: 0; font-size: 0.8rem }
.pegs { display: flex; gap: 0.25rem; padding: 0.25rem 0.2rem 0.4rem; overflow-x: auto; scrollbar-width: thin }
button { flex: 0 0 3.3rem; font-size: 0.8rem; white-space: nowrap }
svg { width: 2.5rem; height: 2.5rem }
