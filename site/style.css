@import "stet/look";

@palette { color: #17694a; gray: warm }

:root {
  --mono: ui-monospace, "SF Mono", "Cascadia Mono", Menlo, "DejaVu Sans Mono", monospace;
  --bench: light-dark(#f4f1ea, #161513);
  --board: #11523b;
  --copper: #e0b56a;
  --sticker: #ffe28a;
  --sticker-ink: #33290b;
}

body { min-height: 100dvh; background: var(--bench) }
.masthead, main { max-width: 78rem; margin-inline: auto; padding-inline: clamp(0.75rem, 3vw, 1.5rem) }
main { padding-bottom: 4rem }

.masthead { display: flex; flex-wrap: wrap; align-items: center; justify-content: space-between; gap: 0.5rem 1.5rem; padding-block: 1rem }
.masthead hgroup { flex: 1 1 20rem }
.masthead h1 { display: flex; align-items: center; gap: 0.5rem; margin: 0; font-size: 1.35rem }
.masthead h1 svg { color: var(--primary-text) }
.masthead p { margin: 0 }

/* A drawer's label looks the same wherever it's named. */
.drawer-tag {
  display: inline-block;
  min-width: 2.3rem;
  padding: 0.1rem 0.35rem;
  font: 700 0.85rem/1.4 var(--mono);
  text-align: center;
  color: var(--sticker-ink);
  background: var(--sticker);
  border-radius: 3px;
  box-shadow: 0 1px 1px rgb(0 0 0 / 0.25);
}
