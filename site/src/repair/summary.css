.summary { display: grid; gap: 0.4rem; padding: 0.9rem 1rem; background: var(--card); border: 1px solid var(--border); border-radius: 12px }
header { display: flex; flex-wrap: wrap; align-items: center; justify-content: space-between; gap: 0.5rem }
h2 { margin: 0; font-size: 1.2rem }
h3 { margin: 0.4rem 0 0; font-size: 0.78rem; letter-spacing: 0.08em; text-transform: uppercase; color: var(--muted-foreground) }
p { margin: 0 }
ul { display: grid; gap: 0.3rem 0.5rem; margin: 0; padding: 0; list-style: none }
li { margin: 0; min-width: 0; overflow-wrap: anywhere }
.to-open { grid-template-columns: repeat(auto-fill, minmax(8.5rem, 1fr)) }
