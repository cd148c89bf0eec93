.value-field { display: grid; gap: 0.5rem; align-content: start; min-width: 0 }
.heading { display: flex; justify-content: space-between; align-items: center; gap: 0.5rem }

#value {
  width: 100%;
  height: 3.5rem;
  padding-inline: 1rem;
  font: 600 1.75rem var(--mono);
  color: light-dark(#1d2b17, #cdeeb4);
  background: light-dark(#dde8c8, #17230f);
  border-color: light-dark(#7c8f62, #5a7345);
  box-shadow: inset 0 2px 5px rgb(0 0 0 / 0.14);
}

#value.long { font-size: 1.05rem }
#value[aria-invalid="true"] { border-color: var(--destructive) }
#reading { margin: 0 }

.suggestions {
  display: flex;
  flex-wrap: wrap;
  align-items: center;
  gap: 0.35rem;
  color: var(--muted-foreground);
  font-size: 0.85rem;
}

.suggestions button { font-family: var(--mono); font-weight: 400 }
