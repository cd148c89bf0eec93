.no-match {
  display: grid;
  gap: 0.75rem;
  padding: 1.25rem;
  background: var(--card);
  border: 1px dashed var(--input);
  border-radius: 12px;
}

h3 { display: flex; align-items: center; gap: 0.5rem; margin: 0; font-size: 1.1rem }
p { display: flex; flex-wrap: wrap; align-items: center; justify-content: space-between; gap: 0.4rem 1rem; margin: 0 }
