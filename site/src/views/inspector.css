.inspector {
  display: grid;
  grid-template-columns: minmax(0, 1fr);
  gap: 0.85rem;
  padding: 0.8rem 1.1rem 1.1rem;
  border: 1px solid var(--rule);
  border-radius: 10px;
  background: var(--sheet);
  box-shadow: 0 2px 12px #3a240812;
  outline: none;
}

header p { overflow-wrap: anywhere }

header input {
  width: 100%;
  margin-bottom: 0.2rem;
  padding: 0;
  border: 0;
  border-bottom: 1px dashed #2e1d1050;
  border-radius: 0;
  background: none;
  box-shadow: none;
  font: 600 1.5rem var(--font-heading);
}

footer {
  display: flex;
  flex-wrap: wrap;
  gap: 0.4rem;
  justify-content: space-between;
  padding-top: 0.85rem;
  border-top: 1px solid var(--rule);
}
