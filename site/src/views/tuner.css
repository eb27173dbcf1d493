.reading { display: flex; align-items: baseline; justify-content: space-between }
.count { font: 600 1.9rem/1.1 var(--font-heading); color: var(--paint) }
.limit, .count { font-variant-numeric: lining-nums tabular-nums }
.slider { display: flex; align-items: center; gap: 0.6rem; font-size: 0.8rem }
input { flex: 1; min-width: 0 }
