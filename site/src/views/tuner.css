/* The figures don't size their columns, so that a button stays under the pointer as they change. */
.reading { display: grid; grid-template-columns: auto minmax(0, 1fr) auto 4.2rem; align-items: center; gap: 0.3rem; max-width: 26rem }
button { height: 2rem; min-height: 0; padding-inline: 0.5rem }
.count { font: 600 min(1.6rem, 6.5vw)/1.1 var(--font-heading); color: var(--paint); text-align: center; white-space: nowrap }
.limit { font-size: 0.8rem; line-height: 1rem; text-align: end }
.limit b { display: block; font-size: 0.9rem }
.limit, .count { font-variant-numeric: lining-nums tabular-nums }
.slider { display: flex; align-items: center; gap: 0.6rem; font-size: 0.8rem }
input { flex: 1; min-width: 0 }
