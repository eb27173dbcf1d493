.scene {
  grid-area: scene;
  position: relative;
  justify-self: center;
  /* This keeps all of the wall on a short screen. scene.stet sets the two sizes. */
  width: min(100%, (100svh - 1.5rem) * var(--wide-width) / var(--wall-size));
  overflow: hidden;
  border-radius: 1rem;
  user-select: none;
  -webkit-user-select: none;
}

.backdrop { display: block; width: 100% }
.layer { position: absolute; will-change: transform }
.yard { inset: 0; width: 100%; pointer-events: none; fill: none; stroke-linecap: round }
