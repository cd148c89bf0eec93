// The cabinet from the front, with the drawers that an arrangement needs pulled open.
import locale
import ../notation/prefixed { letter_code }
import ../notation/quantities { amount_text, unbroken }
import ../rules/cabinet { Cabinet, Drawer, Pick, uses }

// wall.css lays the drawers out in this many columns.
const columns = 6
const rows_in_sight = 10

pub view Wall(cabinet: Cabinet, picks: List<Pick>) {
  live in_order = by_label(cabinet)
  live shown = rows_near(@in_order, picks)

  <ul class="wall" aria-label="Your drawers">
    for (id, drawer) in @shown key id { <Front drawer={drawer} wanted={uses(picks, id)}/> }
  </ul>
}

fn by_label(cabinet: Cabinet) -> List<(Int, Drawer)> {
  var drawers = cabinet.drawers.map((id, drawer) => (id, drawer))
  locale.sort_by(edit drawers, entry => entry.1.label)
  drawers
}

// A tall cabinet is cut down to the rows around the open drawers, so that those are all in sight.
fn rows_near(drawers: [(Int, Drawer)], picks: [Pick]) -> List<(Int, Drawer)> {
  if picks.is_empty() or drawers.size <= columns * rows_in_sight { return drawers }

  open_rows = picks.filter_map(pick => (try drawers.find_where(it => it.0 == pick.id)) / columns)
  var near = List<(Int, Drawer)>()
  for at, drawer in drawers {
    if open_rows.any(row => (row - at / columns).abs() <= 1) { near.push(drawer) }
  }

  near
}

view Front(drawer: Drawer, wanted: Int) {
  part = drawer.part

  <li class="slot" class.open={wanted > 0} class.bare={drawer.count == 0}>
    <div
      class="front {part.kind.name}"
      data-tip="{drawer.label}: {drawer.count} × {unbroken(amount_text(part.kind, part.amount))}"
    >
      <span class="label">{drawer.label}</span>
      <span class="holds">{letter_code(part.kind, part.amount)}</span>
      if wanted > 0 { <span class="wanted">"×{wanted}"</span> }
    </div>
  </li>
}
