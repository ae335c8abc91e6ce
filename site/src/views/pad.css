.pad { display: block; width: 100%; fill: currentColor; cursor: crosshair; touch-action: none; user-select: none }
.pad :global(*) { pointer-events: none }
.guide { stroke: currentColor; stroke-width: 4; stroke-dasharray: 14; opacity: 0.35 }
.hint { font: italic 70px var(--font-heading); text-anchor: middle; opacity: 0.8 }
.trail { fill: none; stroke: white; stroke-width: 56; stroke-linecap: round; stroke-linejoin: round; opacity: 0.7 }
.pen { display: none; fill: none; stroke: #ff7a55; stroke-width: 16 }
.pad:focus-visible .pen { display: inline }
#pad-keys { grid-column: 1 / -1; color: var(--muted-foreground) }
