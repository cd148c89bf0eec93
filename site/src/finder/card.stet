// One arrangement on the shortlist.
import icons { Icon }
import ../drawing/picture { Picture }
import ../inventory/store
import ../notation/quantities { amount_text, tolerance_text, unbroken }
import ../rules/judge { Match, Request }
import ../rules/range { Range }
import ./figures { Need, formula, offset_text }
import ./worst_case { WorstCase }

pub view MatchCard(found: Match, request: Request, ...article) {
  name = formula(found.arrangement)

  <article class="match" aria-label={name} ...>
    <Picture
      class="picture"
      arrangement={found.arrangement}
      labels={store.owned.labels(found.arrangement.picks)}
      gap={request.space}
    />
    <div class="details">
      <header>
        <hgroup><h3>{unbroken(name)}</h3><p>{found.arrangement.shape.title}</p></hgroup>
        <button
          type="button"
          class="small"
          aria-label="Take {name}"
          on.click={store.take_out(found.arrangement.picks)}
        >
          <Icon name={icons.hand}/>
          if found.arrangement.shape == :single { "Take it" } else { "Take them" }
        </button>
      </header>
      <div>
        <WorstCase range={found.range} request={request}/>
        <Track range={found.range} request={request}/>
      </div>
      <ul class="needs" aria-label="Drawers to open">
        for need in figures.needs(found.arrangement, request.voltage) key need.pick.id {
          <NeedRow need={need}/>
        }
      </ul>
    </div>
  </article>
}

// The track is the range that was asked for, and the band on it is the arrangement's.
view Track(range: Range, request: Request) {
  (low, high) = figures.offsets(range, request.amount)
  (below, above) = (request.error.below, request.error.above)
  span = F64(max(below + above, 1))
  wanted_at = if below == above { 50.0 } else { 100.0 * F64(below) / span }

  <div class="track" aria-hidden="true">
    <div
      class="band"
      style.left="{wanted_at + 100.0 * F64(low) / span}%"
      style.width="{100.0 * F64(high - low) / span}%"
    ></div>
    <div class="mark" style.left="{wanted_at}%"></div>
  </div>
  <div class="scale" aria-hidden="true">
    <span style.flex-grow="{wanted_at}">{offset_text(-below)}</span>
    <span>{amount_text(request.kind, request.amount)}</span>
    <span style.flex-grow="{100.0 - wanted_at}">{offset_text(above)}</span>
  </div>
}

view NeedRow(need: Need) {
  drawer = store.owned.drawers.get(need.pick.id) else return

  <li>
    <span class="drawer-tag">{drawer.label}</span>
    <NeededParts need={need}/>
    <span class="stock" class.warning={need.count == drawer.count}>
      if need.count < drawer.count {
        "{drawer.count} in stock"
      } else if need.count == 1 {
        "Your last one"
      } else {
        "Your last {need.count}"
      }
    </span>
  </li>
}

pub view NeededParts(need: Need) {
  part = need.pick.part

  <div>
    <strong>{unbroken("{need.count} × {amount_text(part.kind, part.amount)}")}</strong>
    " {tolerance_text(part.tolerance)}, {unbroken(part.package.label)}"
    <small class="load" class.danger={need.is_overloaded}>{unbroken(need.load_text())}</small>
    if part.package.body == :can {
      <small class="polarity">"Mind its polarity: the stripe marks the minus side."</small>
    }
  </div>
}
