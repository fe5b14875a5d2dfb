#opening {
  display: block;
  width: 100%;
  max-width: var(--round-width);
  margin-inline: auto;
  border-radius: 50%;
  outline-offset: 4px; /* The dial's letters reach the edge. */
  cursor: crosshair;
  touch-action: none;
  user-select: none;
}

.rim { fill: none; stroke: #0006; stroke-width: 0.3; stroke-dasharray: 1 1 }
.guide { stroke: #2a8fd6; stroke-width: 0.3; stroke-dasharray: 1.5 1.5 }
.cursor { fill: #f2b04e55; stroke: #d97a00; stroke-width: 0.4 }
.tick { stroke: var(--muted-foreground); stroke-width: 0.3 }
.index { fill: var(--amber) }

text {
  fill: var(--muted-foreground);
  font-size: 4.6px;
  text-anchor: middle;
  dominant-baseline: central;
}

/* Smoothed edges would show as seams between the rows of a turned mask. */
.turned :global(g path) { shape-rendering: crispEdges }
