.band-picker { display: flex; align-items: center; gap: 4px }
span { margin-right: 0.2rem; font-size: 0.85rem; color: var(--muted-foreground) }

.plain {
  flex: 0 1 1.9rem;
  min-width: 0;
  height: 1.5rem;
  min-height: 0;
  padding: 0;
  border: 1px solid var(--input);
  border-radius: 4px;
}

.plain:hover { scale: 1.12 }
