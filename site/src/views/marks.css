.markings {
  display: grid;
  grid-template-columns: repeat(auto-fill, minmax(15rem, 1fr));
  gap: 0.5rem;
  margin: 0;
  padding: 0;
  list-style: none;
}

li { margin: 0; padding: 0.6rem 0.9rem 0.7rem; text-align: center }
.pair { display: flex; justify-content: space-around; --letter-size: 4.2rem }
.overlaid path { fill: #1560a8; opacity: 0.55 }
.overlaid path:first-child { fill: var(--rubric) }

@media (forced-colors: active) {
  .overlaid path { fill: currentColor; opacity: 0.7 }
  .overlaid path:first-child { fill: color-mix(in srgb, red, currentColor) }
}
