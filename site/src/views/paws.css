.paws { display: inline-flex; gap: 0.15em; color: #88888855 }
.paws :global(svg) { width: 1.3em; height: 1.3em; fill: currentColor }
.earned { color: #e0872b }
