/* It's kept low, so that it fits on a phone with the rack and the whole wall. */
section.bench {
  order: -2;
  gap: 0.25rem;
  padding: 0.5rem 0.6rem 0.3rem;
  border: 1.5px solid var(--rule);
  border-radius: 0.8rem;
  background: var(--plaster);
  font-size: 0.85rem;
  scroll-margin: 0.25rem;
}

.bench p { font-size: 0.8rem }
button, input, .bench :global(.entry) { height: 1.9rem; min-height: 0 }
.picker, .pick { display: flex; align-items: center; justify-content: space-between; gap: 0.3rem; white-space: nowrap }
.pick { font-weight: 600; color: var(--pick) }
.pick :global(.entry) { width: 2.8rem }
.setting { display: grid; grid-template-columns: 2.4rem minmax(0, 1fr) auto 3.2rem; align-items: center; gap: 0.4rem }
.segmented { justify-self: start; margin-inline-start: 2.8rem }
.segmented button { height: 1.6rem; font-size: 0.8rem }
.undoing { display: grid; grid-template-columns: 1fr 1fr; gap: 0.4rem }

/* Its line is always there, so that nothing moves from under the click that ends an entry. */
.refusal { min-height: 1.4em; color: var(--jam) }
