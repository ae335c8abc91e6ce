fieldset { display: grid; gap: 0.45rem; margin: 0; padding: 0; border: 0 }
fieldset small { color: var(--muted-foreground) }

.tools { display: grid; grid-template-columns: repeat(3, 1fr); gap: 0.5rem; --letter-size: 3.2rem }
.tools button { display: grid; justify-items: center; justify-content: center; gap: 0; padding: 0.2rem 0 0.3rem }
.tools [aria-pressed="true"] { box-shadow: 0 0 0 2px var(--sheet), 0 0 0 4px var(--rubric); font-weight: 600 }
.tools :focus-visible { outline-offset: 5px }

.reading { display: flex; justify-content: space-between }
.reading span { color: var(--muted-foreground); font-weight: 400 }

input, select { width: 100% }
