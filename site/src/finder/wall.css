.wall {
  display: grid;
  grid-template-columns: repeat(6, minmax(0, 1fr));
  gap: 5px;
  max-height: calc(100dvh - 9rem);
  margin: 0;
  padding: 12px;
  overflow-y: auto;
  list-style: none;
  background: linear-gradient(#3d4650, #2b323a);
  border-radius: 10px;
  box-shadow: inset 0 1px 0 rgb(255 255 255 / 0.2), 0 6px 14px -6px rgb(0 0 0 / 0.5);
}

.slot { margin: 0; background: #111418; border-radius: 4px }
.slot.open { z-index: 1 }

.front {
  position: relative;
  display: grid;
  width: 100%;
  padding: 3px 1px 13px;
  font: 0.72rem/1.3 var(--mono);
  text-align: center;
  color: #1d242b;
  background: linear-gradient(#dfe6ea, #b8c3cb);
  border-radius: 4px;
  transition: translate 0.18s, scale 0.18s, box-shadow 0.18s;
}

.front.capacitor { background: linear-gradient(#ecdfce, #cdb99e) }

/* This is the handle. */
.front::after {
  content: "";
  position: absolute;
  inset: auto 28% 4px;
  height: 5px;
  background: rgb(0 0 0 / 0.28);
  border-radius: 1px 1px 5px 5px;
}

.label, .holds { overflow: hidden; white-space: nowrap; text-overflow: ellipsis }
.holds { font-weight: 700 }
.bare .front { opacity: 0.55 }
.bare .holds { text-decoration: line-through }

.open .front {
  translate: 0 6px;
  scale: 1.1;
  color: var(--sticker-ink);
  background: var(--sticker);
  box-shadow: 0 -5px 0 -1px #b8922e, 0 6px 8px rgb(0 0 0 / 0.6);
}

.wanted {
  position: absolute;
  top: -9px;
  right: -4px;
  padding: 0 4px;
  font-size: 0.65rem;
  font-weight: 700;
  color: white;
  background: #b3261e;
  border-radius: 8px;
}

@media (prefers-reduced-motion: reduce) {
  .front { transition: none }
}
