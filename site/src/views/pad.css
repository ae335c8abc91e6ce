.pad { display: block; width: 100%; fill: currentColor; cursor: crosshair; touch-action: none; user-select: none }
.pad :global(*) { pointer-events: none }
.guide { stroke: currentColor; stroke-width: 4; stroke-dasharray: 14; opacity: 0.35 }
.hint { font: italic 70px var(--font-heading); text-anchor: middle; opacity: 0.8 }
.trail { fill: none; stroke: white; stroke-width: 56; stroke-linecap: round; stroke-linejoin: round; opacity: 0.7 }
