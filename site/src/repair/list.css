.repair { display: grid; grid-template-columns: 22rem minmax(0, 1fr); gap: 0.75rem 1.5rem; align-items: start }
.lines { display: grid; grid-template-columns: minmax(0, 1fr); gap: 0.75rem }
.line { overflow: hidden; background: var(--card); border: 1px solid var(--border); border-radius: 12px }
.line > header { display: flex; align-items: center; gap: 0.1rem; padding: 0.5rem 0.4rem 0.5rem 0.75rem }
hgroup { flex: 1; min-width: 0; gap: 0 }
h3 { margin: 0; font-size: 1.05rem; overflow-wrap: anywhere }
hgroup p { margin: 0; font-size: 0.85rem }
.lines > button { justify-self: end }
ol { margin: 0; padding: 0; list-style: none }

@media (max-width: 960px) {
  .repair { grid-template-columns: minmax(0, 1fr) }
}
