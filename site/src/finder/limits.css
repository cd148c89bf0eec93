.field { display: grid; gap: 0.375rem; align-content: start }
.field > span { font-weight: 500 }
.limit { white-space: nowrap }
.limit small { white-space: normal }
.gap-field { grid-column: 1 / -1 }
.sides { display: grid; grid-template-columns: repeat(3, minmax(0, 1fr)); gap: 0.5rem }
.sides label { display: flex; font-weight: 400 }
.input input { min-width: 0; width: 100% }
.input .muted { white-space: nowrap; font-weight: 400 }
