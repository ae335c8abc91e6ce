.letter-editor { display: grid; grid-template-columns: minmax(0, 22rem) min-content; gap: 0.4rem; justify-content: start }
.letter-editor small { grid-column: 1 / -1; color: var(--muted-foreground) }
.name { grid-column: 1 / -1; font: italic 1.1rem var(--font-heading) }

.actions { display: grid }
.actions button { flex-direction: column; gap: 0.15rem; height: auto; padding-inline: 0.3rem; white-space: nowrap }

.originals { --letter-size: 2.1rem }
