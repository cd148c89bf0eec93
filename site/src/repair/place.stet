// One place on the board: a small card for what goes there, or the reason that it's empty.
import ../drawing/board { Board }
import ../drawing/footprint { Footprint }
import ../finder/card { NeededParts }
import ../finder/figures { formula, offset_text, range_text }
import ../notation/quantities { unbroken }
import ../rules/judge { Request, broken_limits }
import ../rules/range
import ../rules/repair { Taken }
import ../rules/space { lay_out }

pub view FilledPlace(number: Int, contents: Taken, request: Request, is_taken: Bool = false) {
  (arrangement, labels) = (contents.arrangement, contents.labels)
  (parts, gap) = (arrangement.parts(), request.space)
  worst = range.worst_case(request.kind, arrangement.shape, parts)
  (low, high) = figures.offsets(worst, request.amount)

  // A line's limits may have changed since its parts were taken.
  broken = if is_taken { broken_limits(arrangement, request) } else { [] }

  <li class="place" class.taken={is_taken} class.unfit={not broken.is_empty()}>
    <div class="picture">
      <Board arrangement={arrangement} labels={labels}/>
      if gap.length is not none or gap.width is not none {
        <Footprint spots={lay_out(parts.map(part => part.size), gap) else []} space={gap}/>
      }
    </div>
    <div class="details">
      <header>
        <h4>{unbroken(formula(arrangement))}</h4>
        if is_taken {
          <span class="badge" class.success={broken.is_empty()}>"Taken"</span>
        }
        <span class="muted">"Place {number}"</span>
      </header>
      if not broken.is_empty() {
        <p class="broken danger">
          "Doesn't meet this line's limits now: {broken.map(limit => limit.label).join(", ")}."
        </p>
      }
      <p>
        <span class="muted">"Worst case "</span>
        <span class="range">{unbroken(range_text(request.kind, worst))}</span>
        <span class="offsets muted wide-only">", {offset_text(low)} to {offset_text(high)}"</span>
      </p>
      <ul class="needs" aria-label="Its drawers">
        for need in figures.needs(arrangement, request.voltage) key need.pick.id {
          at = arrangement.picks.find(need.pick) else continue
          <li><span class="drawer-tag">{labels[at]}</span><NeededParts need={need}/></li>
        }
      </ul>
    </div>
  </li>
}

pub view EmptyPlace(number: Int, is_hopeless: Bool) {
  <li class="place vacant">
    <span class="badge warning">"Empty"</span>
    <span class="reason">
      if is_hopeless {
        "Nothing in your drawers passes."
      } else {
        "Other places use the parts it needs."
      }
    </span>
    <span class="muted">"Place {number}"</span>
  </li>
}
