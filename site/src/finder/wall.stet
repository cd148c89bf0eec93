// The cabinet from the front, with the drawers that an arrangement needs pulled open.
import locale
import ../notation/prefixed { letter_code }
import ../notation/quantities { amount_text }
import ../rules/cabinet { Cabinet, Drawer, Pick, uses }

pub view Wall(cabinet: Cabinet, picks: List<Pick>) {
  live in_order = by_label(cabinet)

  <ul class="wall" aria-label="Your drawers">
    for (id, drawer) in @in_order key id { <Front drawer={drawer} wanted={uses(picks, id)}/> }
  </ul>
}

fn by_label(cabinet: Cabinet) -> List<(Int, Drawer)> {
  var drawers = cabinet.drawers.map((id, drawer) => (id, drawer))
  locale.sort_by(edit drawers, entry => entry.1.label)
  drawers
}

view Front(drawer: Drawer, wanted: Int) {
  part = drawer.part

  <li class="slot" class.open={wanted > 0} class.bare={drawer.count == 0}>
    <div
      class="front {part.kind.name}"
      data-tip="{drawer.label}: {drawer.count} × {amount_text(part.kind, part.amount)}"
    >
      <span class="label">{drawer.label}</span>
      <span class="holds">{letter_code(part.kind, part.amount)}</span>
      if wanted > 0 { <span class="wanted">"×{wanted}"</span> }
    </div>
  </li>
}
