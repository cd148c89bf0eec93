.import-question { width: min(36rem, 100vw - 1.5rem); max-width: none }
.import-question[open] { display: flex; flex-direction: column; gap: 1rem }
.findings { display: grid; gap: 0.5rem; min-height: 0; overflow-y: auto; overflow-wrap: anywhere }
h2, h3, p, ul, footer { margin: 0 }
h3 { margin-top: 0.5rem; font-size: 1rem }
ul { padding: 0 0 0.25rem; list-style: none }
li { margin: 0; padding-block: 0.35rem; border-top: 1px solid var(--border) }
