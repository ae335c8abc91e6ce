.letters {
  display: grid;
  grid-template-columns: minmax(0, 1fr);
  gap: 0.5rem;
  padding-top: 0.85rem;
  border-top: 1px solid var(--rule);
  overflow-wrap: anywhere;
  --letter-size: 2.1rem;
  --button-width: 5rem;
}

.letters h2 { margin: 0 }
.name { margin: 0; font: italic 1.1rem var(--font-heading) }

.copies { display: grid; grid-template-columns: minmax(0, 1fr) var(--button-width); gap: 0.4rem }
label { align-self: center }
.copies button, .letters :global(form button), select { width: 100%; min-width: 0 }
.gain { margin-top: 0.35rem }

ol { margin: 0; padding: 0; list-style: none }
li { display: flex; gap: 0.4rem; align-items: center; justify-content: space-between; margin: 0; padding-block: 0.15rem }
li + li { border-top: 1px solid var(--rule) }
li div { display: grid }
li button { flex: none }
