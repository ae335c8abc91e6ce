form { display: grid; grid-template-columns: minmax(0, 1fr) var(--button-width, auto); gap: 0.4rem }
small { grid-column: 1 / -1 }
