/* An earned paw is solid and the rest are hollow, since high contrast gives them all one color. */
.paws { display: inline-flex; gap: 0.15em; color: #888 }
.paws :global(svg) { width: 1.3em; height: 1.3em; stroke-width: 1 }
.earned { color: #e0872b }
.earned :global(svg) { fill: currentColor; stroke-width: 2 }
