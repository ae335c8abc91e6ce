.letter-picker {
  display: grid;
  grid-template-columns: repeat(auto-fill, minmax(var(--letter-size, 3.5rem), 1fr));
}

.sound { padding-bottom: 0.15rem; color: var(--muted-foreground); font-size: 0.9rem; line-height: 1 }
.gap { display: grid; place-items: center; width: var(--letter-size, 3.5rem); aspect-ratio: 5 / 7; color: var(--muted-foreground) }
