.stars { display: inline-flex; gap: 0.1em; color: #cbbd9d; }
.stars span { display: flex; }
.stars :global(svg) { width: 1em; height: 1em; stroke-width: 1.5; }
.earned { color: #b97d00; }
.earned :global(svg) { fill: #ffc629; }
