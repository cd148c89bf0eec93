.match {
  display: grid;
  grid-template-columns: minmax(0, 2fr) minmax(0, 3fr);
  overflow: hidden;
  background: var(--card);
  border: 1px solid var(--border);
  border-radius: 12px;
}

.picture {
  gap: 0.6rem;
  padding: 1rem 0.75rem;
  background: radial-gradient(rgb(0 0 0 / 0.2) 1.2px, transparent 1.6px) center / 14px 14px, var(--board);
}

.details { display: grid; gap: 0.7rem; align-content: start; padding: 0.9rem 1.1rem; min-width: 0 }
header { display: flex; justify-content: space-between; align-items: start; gap: 0.75rem }
header button { flex: none }
h3 { margin: 0; font-size: 1.1rem }
hgroup p { margin: 0; font-size: 0.85rem }

.track {
  position: relative;
  height: 14px;
  background: var(--secondary);
  border-inline: 2px solid var(--input);
}

.band { position: absolute; top: 3px; bottom: 3px; min-width: 3px; border-radius: 2px; background: var(--success-mark) }
.mark { position: absolute; inset-block: -2px; border-left: 1px solid var(--foreground) }
.scale { display: flex; gap: 0.5rem; font-size: 0.72rem; white-space: nowrap; color: var(--muted-foreground) }
.scale span:nth-child(odd) { flex-basis: 0 }
.scale span:last-child { text-align: right }

.needs { display: grid; gap: 0.45rem; margin: 0; padding: 0; list-style: none }
.needs li { display: grid; grid-template-columns: auto 1fr auto; gap: 0.65rem; align-items: start; margin: 0 }
.load, .polarity { display: block }
.load:not(.danger), .polarity { color: var(--muted-foreground) }
.stock { font-size: 0.85rem; white-space: nowrap }
.stock:not(.warning) { color: var(--muted-foreground) }

@media (max-width: 680px) {
  .match { grid-template-columns: minmax(0, 1fr) }
}
