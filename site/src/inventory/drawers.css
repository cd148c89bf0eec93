.drawers {
  --background: var(--card);
  display: grid;
  grid-template-columns: minmax(0, 1fr);
  gap: 1rem;
  padding: 1rem;
  background: var(--card);
  border: 1px solid var(--border);
  border-radius: 12px;
}

.row-buttons { display: inline-flex; gap: 0.25rem }
.row-buttons button { margin: 0 }
.contents { display: inline-flex; align-items: center; gap: 0.7rem; vertical-align: middle }
.contents svg { width: 3.6rem; height: 2rem; background: var(--board); border-radius: 5px }
