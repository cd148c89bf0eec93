.request {
  display: grid;
  grid-template-columns: minmax(0, 1fr) minmax(0, 1fr);
  gap: 1.25rem 2rem;
  padding: 1.1rem 1.25rem;
  background: var(--card);
  border: 1px solid var(--border);
  border-radius: 12px;
}

.limits { display: grid; grid-template-columns: minmax(8.5rem, 1fr) minmax(7rem, 1fr) auto; gap: 0.9rem 0.75rem; align-items: start; align-content: start }
.limits > p { grid-column: 1 / -1; margin: 0; font-size: 0.85rem }
.add-line { grid-column: 1 / -1; justify-self: end }
.example { white-space: nowrap }
.bench { display: grid; grid-template-columns: minmax(0, 1fr) 20.5rem; gap: 1.75rem; align-items: start; margin-top: 1.5rem }
.results { display: grid; gap: 1rem; min-width: 0 }

aside { position: sticky; top: 1rem }
aside h2 { margin: 0; font-size: 1.1rem }
aside > p { margin: 0.15rem 0 0.6rem }

@media (max-width: 1060px) {
  .bench { grid-template-columns: minmax(0, 1fr) }
  aside { position: static; max-width: 30rem }
}

@media (max-width: 760px) {
  .request { grid-template-columns: minmax(0, 1fr); padding: 1rem }
}

@media (max-width: 460px) {
  .limits { grid-template-columns: repeat(2, minmax(0, 1fr)) }
}
