.replay { display: flex; gap: 0.8rem; align-items: center; justify-content: center; margin-block: 0.3rem }
button { flex: none; min-width: 8rem; background: var(--ink); color: var(--sheet) }
input { flex: 0 1 22rem; min-width: 0 }
span { min-width: 8rem; color: var(--muted-foreground); font-size: 0.85rem }
