.sentence-field input {
  width: 100%;
  height: auto;
  padding: 0.5rem 0.9rem;
  background: var(--sheet);
  font: italic 1.35rem var(--font-heading);
}

.spelling-note { margin: 0.3rem 0 0.7rem; color: var(--muted-foreground); font-size: 0.85rem }
.inscriptions { display: grid; gap: 0.5rem }

figure {
  display: grid;
  grid-template-columns: 9rem minmax(0, 1fr) auto;
  gap: 0.25rem 1rem;
  align-items: center;
  margin: 0;
  padding: 0.6rem 0.6rem 0.6rem 1rem;
}

figure .download { color: inherit }
figcaption { display: grid; color: inherit; overflow-wrap: anywhere }
.worn, .missing { font-weight: 600 }
figcaption strong { font: 600 1.1rem var(--font-heading) }

.writing { display: flex; flex-wrap: wrap; gap: 0.25em 0.4em; font-size: var(--writing-size, clamp(2.3rem, 3.3vw, 3.4rem)) }
.writing.leftward { direction: rtl }
.writing svg { flex: none; max-width: 100%; height: auto; fill: currentColor }

@media (max-width: 40rem) {
  figure { grid-template-columns: minmax(0, 1fr) auto; --writing-size: 2.1rem }
  figure .writing { grid-area: 2 / 1 / 3 / 3 }
}
