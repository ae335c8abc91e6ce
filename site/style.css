@import "stet/look";

@palette { color: #a63a22; gray: warm }

:root {
  --font-heading: "Iowan Old Style", "Palatino Linotype", Palatino, Georgia, serif;
  --radius: 6px;
  --desk: #f4eee2;
  --sheet: #fffcf5;
  --ink: #271e16;
  --rule: #ddd1ba;
  --rubric: #b5341a;
}

body { background: var(--desk); color: var(--ink) }

.page { max-width: 105rem; margin-inline: auto; padding: 0 1.5rem 3rem; background: none }

.masthead {
  display: flex;
  flex-wrap: wrap;
  gap: 0.5rem 1.5rem;
  align-items: center;
  justify-content: space-between;
  padding-block: 0.9rem;

  h1 { font-size: 1.9rem; font-weight: 500; line-height: 1.1 }
}

.panel-intro {
  display: flex;
  flex-wrap: wrap;
  gap: 0.5rem;
  align-items: center;
  margin-bottom: 1rem;

  > p { flex: 1 1 20rem; color: var(--muted-foreground) }
}

/* Letters */

svg.letter { display: block; width: var(--letter-size, 3.5rem); overflow: visible; fill: currentColor }
.mark { fill: var(--mark, var(--rubric)) }
.mark-key { color: var(--rubric); font-weight: 600 }
.undrawn { fill: none; stroke: currentColor; stroke-width: 20; stroke-dasharray: 50; opacity: 0.4 }
.sound { font: italic 1.2rem var(--font-heading) }

button.tile {
  display: grid;
  justify-items: center;
  gap: 0;
  border-radius: var(--radius);

  &:hover { background: #a63a2212 }
  &[aria-pressed="true"] { background: #a63a2212; box-shadow: inset 0 0 0 1.5px var(--rubric) }
}

.chart {
  max-height: 80vh;
  --row-background: var(--sheet);

  th, td { padding: 0.2rem 0.5rem; text-align: center }
  .tile { margin-inline: auto }
}
