.stars { display: inline-flex; gap: 0.1em; color: #ffffff45 }
.stars :global(svg) { display: block; width: 1.1em; height: 1.1em }
.earned { color: var(--gold) }
.earned :global(svg) { fill: currentColor }
