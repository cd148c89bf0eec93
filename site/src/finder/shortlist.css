header { display: flex; flex-wrap: wrap; align-items: baseline; gap: 0 0.9rem }
h2 { margin: 0; font-size: 1.4rem }
header p { margin: 0 }
.searching { display: flex; align-items: center; gap: 0.6rem; margin: 0; color: var(--muted-foreground) }
section { display: grid; gap: 0.7rem }
section > button { justify-self: center }

.group-title, .absence { display: flex; align-items: center; gap: 0.75rem; margin: 0; color: var(--muted-foreground) }
.group-title { font-size: 0.78rem; font-weight: 700; letter-spacing: 0.08em; text-transform: uppercase }
.group-title::after, .absence::after { content: ""; flex: 1; border-top: 1px solid var(--border) }
section > .featured { border-color: var(--ring); box-shadow: 0 0 0 1px var(--ring) }
