figure { margin: 0 }

svg {
  display: block;
  width: 100%;
  max-width: 30rem;
  margin-inline: auto;
  cursor: ew-resize;
  touch-action: pan-y;
  user-select: none;
}

text { fill: var(--muted-foreground); font-size: 11px; text-anchor: middle }
text.power { text-anchor: end }
.grid { stroke: var(--line) }
.clear { fill: var(--teal); opacity: 0.12 }
.unlit { fill: var(--muted-foreground); opacity: 0.3; shape-rendering: crispEdges }
.signal { fill: none; stroke: var(--teal); stroke-width: 1.2; stroke-dasharray: 5 4 }
.curve { fill: none; stroke: var(--pale); stroke-width: 1.8; stroke-linejoin: round }
.best { fill: none; stroke: var(--teal); stroke-width: 1.8 }
.now { fill: var(--amber); stroke: var(--amber) }

figcaption {
  display: flex;
  flex-wrap: wrap;
  justify-content: center;
  gap: 0 1rem;
  margin: 0.25rem 0 0;
  color: var(--muted-foreground);
  font-size: 0.8rem;
}

figcaption span::before {
  content: "";
  display: inline-block;
  width: 1.1rem;
  margin-inline-end: 0.35rem;
  vertical-align: middle;
}

.key-glare::before { border-top: 2px solid var(--pale) }
.key-signal::before { border-top: 2px dashed var(--teal) }
.key-clear::before { height: 0.7rem; background: var(--teal); opacity: 0.25 }
.key-unlit::before { height: 0.7rem; background: var(--muted-foreground); opacity: 0.3 }
