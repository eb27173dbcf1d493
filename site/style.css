@import "stet/look";

@palette { color: #2451a6; gray: warm }

/* Each view's own styles are beside it, in src/views. */
:root {
  --font-heading: "Iowan Old Style", "Palatino Linotype", Palatino, Georgia, serif;
  --paper: light-dark(#faf3e5, #191a24);
  --rule: light-dark(#e2d5bc, #3a3b4d);
  --plaster: light-dark(#fffcf4, #282c42);
  --charcoal: light-dark(#3a332d, #e8e2d4);
  --paint: light-dark(#2451a6, #8fc0ff);
  --wood: light-dark(#9a6733, #d2a468);
  --dark-wood: light-dark(#6b4220, #f0cf9c);
  --gold: light-dark(#eda313, #ffc94d);
  --jam: light-dark(#c8321e, #ff7d68);
  --pick: light-dark(#0b7a5c, #5fd9b3);
}

html, body { background: var(--paper) }

main {
  display: grid;
  grid-template-columns: minmax(0, 1fr) 21rem;
  grid-template-rows: auto auto 1fr;
  grid-template-areas: "header header" "scene panel" "rack panel";
  gap: 0.7rem 1.5rem;
  align-items: start;
  /* The scene grows with the width, so this keeps all of it in a short window. */
  max-width: max(62rem, 155dvh + 3rem);
  margin-inline: auto;
  padding: 1rem 1.5rem;
}

main > header { grid-area: header; display: flex; flex-wrap: wrap; align-items: center; justify-content: space-between; gap: 0.5rem 1rem }
h1 { font-size: clamp(1.35rem, 4vw, 2rem); line-height: 1.15 }

.panel { grid-area: panel; display: grid; gap: 1.1rem; counter-reset: step }
.panel section { display: grid; gap: 0.45rem }
.panel p { margin: 0; font-size: 0.85rem; line-height: 1.4 }
.panel h2 { margin: 0; font-size: 1.05rem }
.panel h2::before { counter-increment: step; content: counter(step) ". "; color: var(--wood) }

.tile {
  display: grid;
  justify-items: center;
  gap: 0;
  padding: 0.25rem 0.1rem;
  border: 1.5px solid var(--rule);
  border-radius: 0.6rem;
  background: var(--plaster);
  font-size: 0.7rem;
}

.tile:hover { border-color: var(--wood) }

.jammed { --wood: var(--jam); --dark-wood: var(--jam); --rule: var(--jam); color: var(--jam) }

@media (max-width: 60rem) {
  main { grid-template-columns: minmax(0, 1fr); grid-template-areas: "header" "scene" "rack" "panel"; padding: 0.75rem }

  /* The slider has to be in sight of the wall, so the steps lose their order and their numbers. */
  .tuner { order: -1 }
  .panel h2::before { content: none }
}
