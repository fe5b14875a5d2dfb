#opening { display: block; width: 100%; max-width: var(--round-width); margin-inline: auto; border-radius: 50%; cursor: crosshair; touch-action: none; user-select: none }
.rim { fill: none; stroke: #0006; stroke-width: 0.3; stroke-dasharray: 1 1 }
.guide { stroke: #2a8fd6; stroke-width: 0.3; stroke-dasharray: 1.5 1.5 }
.cursor { fill: #f2b04e55; stroke: #d97a00; stroke-width: 0.4 }
