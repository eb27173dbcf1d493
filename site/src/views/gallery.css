.gallery { display: grid; grid-template-columns: repeat(6, minmax(0, 1fr)); gap: 0.25rem }
button[aria-pressed="true"] { border-color: var(--paint); color: var(--paint) }
svg { width: 100%; max-width: 2.75rem; height: auto }
path { fill: none; stroke: currentColor; stroke-width: 26; stroke-linejoin: round }
.forget { justify-self: end }
