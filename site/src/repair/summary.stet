// The top of the repair list: how much of it is filled, the drawers to open and what to buy.
import icons { Icon }
import locale
import ../inventory/store
import ../notation/quantities { amount_text, unbroken, voltage_text }
import ../planner/plan { Plan }
import ../rules/cabinet { Drawer, uses }
import ../rules/judge { broken_limits }
import ../rules/repair { Repair }
import ./words

pub view Summary(list: Repair, planned: Plan?) {
  <section class="summary" aria-label="The plan" aria-busy={planned is none}>
    if planned is some(it) {
      filled = list.places() - it.shares.sum(share => share.empty())
      <header>
        <h2 role="status">"{filled} of {list.places().with_noun("place")} filled"</h2>
        <button
          type="button"
          class="primary"
          disabled={it.picks().is_empty()}
          on.click={store.take_all(it)}
        >
          <Icon name={icons.hand}/>"Take all"
        </button>
      </header>
      if not it.is_settled {
        <p class="alert warning">
          "A better plan may exist. There were too many ways to share out these parts to try them all in a few seconds."
        </p>
      }
      <UnfitPlaces list={list}/>
      <DrawersToOpen planned={it}/>
      <ToBuy list={list} planned={it}/>
    } else {
      <header><h2 role="status">"Working out the plan…"</h2><span class="spinner"></span></header>
    }
  </section>
}

// Taken places count as filled even if they break their lines' new limits, so this says how many
// do.
view UnfitPlaces(list: Repair) {
  live count = list.lines.sum(line => {
    line.taken.count(place => not broken_limits(place.arrangement, line.request).is_empty())
  })

  if @count > 0 {
    <p class="alert danger" role="alert">
      if @count == 1 {
        "1 taken place doesn't meet its line's limits now. Check it before you solder."
      } else {
        "{@count} taken places don't meet their lines' limits now. Check them before you solder."
      }
    </p>
  }
}

// Each drawer that the plan takes from, and how many, in the order of their labels.
fn totals(planned: Plan) -> List<(Int, Drawer, Int)> {
  picks = planned.picks()
  var rows = List<(Int, Drawer, Int)>()
  for id in Set.of(picks.map(pick => pick.id)) {
    drawer = planned.cabinet.drawers.get(id) else panic("a plan's parts are in its drawers")
    rows.push((id, drawer, uses(picks, id)))
  }

  locale.sort_by(edit rows, row => row.1.label)
  rows
}

view DrawersToOpen(planned: Plan) {
  live rows = totals(planned)

  <h3>"Drawers to open"</h3>
  if @rows.is_empty() {
    <p class="muted">"None."</p>
  } else {
    <ul class="to-open" aria-label="Drawers to open">
      for (id, drawer, total) in @rows key id {
        <li>
          <span class="drawer-tag">{drawer.label}</span>
          " {unbroken("{total} × {amount_text(drawer.part.kind, drawer.part.amount)}")}"
        </li>
      }
    </ul>
  }
}

view ToBuy(list: Repair, planned: Plan) {
  <h3>"To buy"</h3>
  if planned.shares.all(share => share.empty() == 0) {
    <p class="muted">"Nothing."</p>
  } else {
    <ul class="to-buy" aria-label="To buy">
      for line in list.lines {
        share = planned.share_for(line.id) else continue
        if share.empty() == 0 { continue }
        <li>
          <strong>{unbroken("{share.empty()} × ")}{words.value_of(line.request)}</strong>
          ", {unbroken(voltage_text(line.request.voltage))}"
          if not line.name.is_empty() { <span class="muted">" for {line.name}"</span> }
        </li>
      }
    </ul>
  }
}
