.family { position: relative }
.scroller { overflow-x: auto; padding: 0.5rem 0 1.7rem }

.tree {
  position: relative;
  min-width: calc(var(--columns) * 9rem);
  max-width: calc(var(--columns) * 15rem);
  margin-inline: auto;
}

.lines { width: 100%; height: 100%; fill: none; stroke: #2e1d1040; stroke-width: 1.5 }
.lines path { vector-effect: non-scaling-stroke }
.lines .followed { stroke: var(--rubric); stroke-width: 2.5 }

.node { position: absolute; width: calc(100% / var(--columns) - 0.9rem); translate: -50% }

.script-card {
  display: grid;
  grid-template-columns: minmax(0, 1fr);
  align-content: center;
  gap: 0;
  width: 100%;
  height: 100%;
  padding: 0 0.4rem;
  line-height: 1.25;
  text-align: center;
  transition: box-shadow 0.15s, opacity 0.4s;
}

.script-card.unborn { opacity: 0.3 }
.script-card:hover { box-shadow: 0 3px 10px #3a240850 }
.script-card[aria-pressed="true"] { box-shadow: 0 0 0 2px var(--desk), 0 0 0 4px var(--rubric) }
.script-card:focus-visible { outline-offset: 5px }
.script-card small { font-size: 0.75rem }

.script-card strong {
  overflow: hidden;
  font: 600 1.05rem var(--font-heading);
  text-overflow: ellipsis;
  white-space: nowrap;
}

.lapses {
  position: absolute;
  right: -0.2rem;
  bottom: calc(100% - 0.2rem);
  padding: 0 0.4rem;
  border-radius: 1rem;
  background: var(--rubric);
  color: white;
  font-size: 0.7rem;
  font-weight: 600;
  white-space: nowrap;
}

.add {
  position: absolute;
  top: calc(100% - 1px);
  left: calc(50% - 12px);
  display: flex;
  align-items: center;
  justify-content: center;
  width: 24px;
  height: 24px;
  min-height: 0;
  padding: 0;
  border: 1px solid #2e1d1050;
  border-radius: 50%;
  background: var(--sheet);
}

.add :global(svg) { margin: 0 }
.add:hover { background: var(--rubric); color: white }

.specimen { display: flex; justify-content: center; --letter-size: min(25%, 3.1rem) }

/* On a phone, a card has room for one letter and its name. */
@media (max-width: 40rem) {
  .tree { min-width: calc(var(--columns) * 5.2rem); max-width: calc(var(--columns) * 8rem) }
  .node { width: calc(100% / var(--columns) - 0.6rem) }
  .specimen { --letter-size: 3.2rem }
  .specimen :global(.letter + .letter), .script-card small { display: none }
  .script-card strong { max-height: 2.3em; font-size: 0.85rem; white-space: normal }
}

@media (forced-colors: active) {
  .lines { stroke: CanvasText }
  .lines .followed { stroke: Highlight; stroke-width: 5 }
  .script-card.unborn { opacity: 0.6 }
}
