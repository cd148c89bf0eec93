.place { display: grid; grid-template-columns: 15rem minmax(0, 1fr); margin: 0; border-top: 1px solid var(--border) }

.picture { gap: 0.4rem; padding: 0.5rem; background: var(--board) }
.details { display: grid; gap: 0.2rem; align-content: start; padding: 0.5rem 0.75rem; font-size: 0.9rem }
.taken:not(.unfit) { background: color-mix(in srgb, var(--success-mark) 8%, transparent) }
.broken { margin: 0; font-weight: 600 }
header { display: flex; flex-wrap: wrap; align-items: baseline; gap: 0 0.5rem }
h4 { flex: 1 1 auto; margin: 0; font-size: 1rem }
header .muted, .vacant .muted { font-size: 0.8rem; white-space: nowrap }

.needs { display: grid; gap: 0.3rem; margin: 0; padding: 0; list-style: none }
.needs li { display: flex; align-items: start; gap: 0.5rem; margin: 0 }
.drawer-tag { flex: none; max-width: 40%; overflow-wrap: anywhere }

.vacant { display: flex; align-items: center; gap: 0.6rem; padding: 0.5rem 0.75rem; font-size: 0.9rem }
.reason { flex: 1 }

/* A phone gets a small drawing, whose captions are just the drawers' labels, in larger type. */
@media (max-width: 680px) {
  .place { grid-template-columns: 6.75rem minmax(0, 1fr) }
  .picture { padding: 0.4rem 0.2rem }
  .picture :global(.placed > text) { font-size: 28px; translate: 0 8px }
  .picture :global(.amount) { display: none }
  .picture :global(.footprint) { flex-direction: column; gap: 0.2rem; text-align: center }
  .details { padding-inline: 0.6rem; font-size: 0.85rem; line-height: 1.3 }
}
