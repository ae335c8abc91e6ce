@import "stet/look";

@palette { color: #a63a22; gray: warm }

:root {
  --font-heading: "Iowan Old Style", "Palatino Linotype", Palatino, Georgia, serif;
  --radius: 6px;
  --desk: #f4eee2;
  --sheet: #fffcf5;
  --ink: #271e16;
  --rule: #ddd1ba;
  --rubric: #b5341a;
}

html, body { background: var(--desk); color: var(--ink) }

.page { max-width: 105rem; margin-inline: auto; padding: 0 1.5rem 3rem; background: none }

.masthead {
  display: flex;
  flex-wrap: wrap;
  gap: 0.5rem 1.5rem;
  align-items: center;
  justify-content: space-between;
  padding-block: 0.9rem;

  h1 { font-size: 1.9rem; font-weight: 500; line-height: 1.1 }
}

.toolbar { --gap: 0.1rem }
.page > .alert { margin-bottom: 0.75rem }

/* This warning stays in view, so the side panel and whatever is scrolled to keep below it. */
.unsaved {
  position: sticky;
  top: 0;
  z-index: 10;
  display: flex;
  gap: 0.75rem;
  align-items: center;
  justify-content: space-between;
  padding-block: 0.5rem;
  border: 1px solid var(--rubric);

  button { flex: none }
}

html { --warning-room: 0rem; scroll-padding-top: var(--warning-room) }
html:has(.unsaved) { --warning-room: 7rem }

/* A question can hold a long name. */
dialog h2 { overflow-wrap: anywhere }

main { display: grid; grid-template-columns: minmax(0, 1fr); gap: 0.5rem 1.5rem; align-items: start }

@media (min-width: 60rem) {
  html:has(.unsaved) { --warning-room: 3rem }
  main { grid-template-columns: minmax(0, 1fr) 21.5rem; grid-template-rows: auto 1fr }

  main > aside {
    position: sticky;
    top: calc(var(--warning-room) + 0.75rem);
    grid-area: 1 / 2 / 3;
    max-height: calc(100dvh - var(--warning-room) - 1.5rem);
    overflow-y: auto;
  }
}

@media (max-width: 40rem) {
  .page { padding-inline: 0.75rem }
  .results [role="tablist"] { gap: 0; justify-content: space-between }
  .results [role="tab"] { padding-inline: 0; font-size: 0.82rem }
}

.panel-intro {
  display: flex;
  flex-wrap: wrap;
  gap: 0.5rem;
  align-items: center;
  margin-bottom: 1rem;

  > p { flex: 1 1 20rem; margin: 0; color: var(--muted-foreground) }
}

/* Letters */

svg.letter { display: block; width: var(--letter-size, 3.5rem); aspect-ratio: 5 / 7; fill: currentColor }
.mark { fill: var(--mark, var(--rubric)) }
.mark-key { color: var(--rubric); font-weight: 600 }
.undrawn { fill: none; stroke: currentColor; stroke-width: 20; stroke-dasharray: 50; opacity: 0.4 }
.sound { font: italic 1.2rem var(--font-heading) }

button.tile {
  display: grid;
  justify-items: center;
  gap: 0;
  border-radius: var(--radius);

  &:hover { background: #a63a2212 }
  &[aria-pressed="true"] { background: #a63a2212; box-shadow: inset 0 0 0 1.5px var(--rubric) }
}

.chart {
  max-height: 80vh;
  margin: 0;
  padding: 0;
  border: 1px solid var(--rule);
  border-radius: var(--radius);
  background: var(--sheet);
  --row-background: var(--sheet);

  th, td { padding: 0.2rem 0.5rem; text-align: center }
  .tile { margin-inline: auto }
  td:has(.tile) { vertical-align: top }
  .note { display: block; color: var(--muted-foreground); white-space: normal; overflow-wrap: anywhere }

  /* The scripts share the spare width, all of which the table would give to the last. */
  thead th + th { width: auto }
  thead th + th, thead th + th > * { white-space: normal; overflow-wrap: anywhere }
}

.results [role="tabpanel"] { padding-top: 1rem }

/* Each tool has its own surface and ink. */

.surface {
  border-radius: var(--radius);
  box-shadow: inset 0 0 0 1px #0000001c, 0 1px 2px #3a240826;

  small { color: inherit; opacity: 0.85 }
}

.on-rock { background: radial-gradient(at 30% 20%, #54433a, #2f2622); color: #f6d9a8 }
.on-chisel { background: linear-gradient(160deg, #dddfdc, #c1c6c5 60%, #cdd0cc); color: #2d3538 }
.on-stylus { background: radial-gradient(at 40% 30%, #e9b892, #d5986e); color: #47200d; --mark: #a3160a }
.on-quill { background: radial-gradient(#faefd2 45%, #ecd9a9); color: #2e1d10 }
.on-brush { background: repeating-linear-gradient(90deg, #fffefa 0 22px, #f8f5ec 22px 23px); color: #14151a }

.on-knife {
  background:
    repeating-linear-gradient(179deg, #0000 0 7px, #7a4a1417 8px, #0000 10px 17px, #7a4a140f 19px),
    linear-gradient(#e6c88f, #d8b475);
  color: #40260c;
}

.on-needle {
  background:
    repeating-linear-gradient(#0000 0 4px, #4a5a1410 4px 5px),
    linear-gradient(#ced49b, #e1e3b4 50%, #c9d096);
  color: #232a12;
}

/* Light catches the lower edge of a cut. */
:is(.on-chisel, .on-knife, .on-stylus) :is(.letter, .writing) { filter: drop-shadow(0 1px 0 #fff9) }

.script-heading {
  margin-bottom: 0.3rem;
  font: 600 1.15rem var(--font-heading);

  small { margin-inline-start: 0.6rem; color: var(--muted-foreground); font: 0.85rem var(--font-sans) }
}

/* A high-contrast theme doesn't recolor ink or what's selected, so they take its colors here. */
@media (forced-colors: active) {
  .mark { fill: color-mix(in srgb, red, currentColor) }
  .undrawn { opacity: 1 }
  .surface small { color: CanvasText; opacity: 1 }
  .surface :is(.letter, .writing) { filter: none }

  button:is(.tile, .surface)[aria-pressed="true"] {
    forced-color-adjust: none;
    border-color: Highlight;
    outline-color: CanvasText;
    background: Highlight;
    color: HighlightText;
    box-shadow: none;

    small, .sound, .gap { color: HighlightText }
  }
}
