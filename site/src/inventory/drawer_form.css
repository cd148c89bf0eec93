.drawer-form { width: min(34rem, 100vw - 1.5rem); max-width: none }
header { display: flex; align-items: center; justify-content: space-between; gap: 1rem; min-height: 3rem }
h2, p { margin: 0 }
p { font-size: 0.85rem }
.fields { display: grid; grid-template-columns: repeat(2, minmax(0, 1fr)); gap: 0.8rem; align-items: start }
.fields input, .fields select { width: 100%; min-width: 0 }
.preview { display: flex; align-items: center; gap: 0.6rem; white-space: nowrap }
.preview svg { width: 5.25rem; height: 3rem; background: var(--board); border-radius: 6px }
