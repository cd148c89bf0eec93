// One place on the board: a small card for what goes there, or the reason that it's empty.
import ../drawing/picture { Picture }
import ../finder/card { NeededParts }
import ../finder/figures { formula }
import ../finder/worst_case { WorstCase }
import ../notation/quantities { unbroken }
import ../rules/judge { Arrangement, Request, broken_limits }
import ../rules/range

// `labels` has the drawer of each of the arrangement's picks.
pub view FilledPlace(
  number: Int,
  arrangement: Arrangement,
  labels: List<Text>,
  request: Request,
  is_taken: Bool = false,
) {
  worst = range.worst_case(request.kind, arrangement.shape, arrangement.parts())

  // A line's limits may have changed since its parts were taken.
  broken = if is_taken { broken_limits(arrangement, request) } else { [] }

  <li class="place" class.taken={is_taken} class.unfit={not broken.is_empty()}>
    <Picture class="picture" arrangement={arrangement} labels={labels} gap={request.space}/>
    <div class="details">
      <header>
        <h4>{unbroken(formula(arrangement))}</h4>
        if is_taken {
          <span class="badge" class.success={broken.is_empty()}>"Taken"</span>
        }
        <span class="muted">"Place {number}"</span>
      </header>
      if not broken.is_empty() {
        <p class="broken danger">
          "Doesn't meet this line's limits now: {broken.map(limit => limit.label).join(", ")}."
        </p>
      }
      <WorstCase range={worst} request={request} is_brief={true}/>
      <ul class="needs" aria-label="Its drawers">
        for need in figures.needs(arrangement, request.voltage) key need.pick.id {
          at = arrangement.picks.find(need.pick) else continue
          <li><span class="drawer-tag">{labels[at]}</span><NeededParts need={need}/></li>
        }
      </ul>
    </div>
  </li>
}

pub view EmptyPlace(number: Int, is_hopeless: Bool) {
  <li class="place vacant">
    <span class="badge warning">"Empty"</span>
    <span class="reason">
      if is_hopeless {
        "Nothing in your drawers passes."
      } else {
        "Other places use the parts it needs."
      }
    </span>
    <span class="muted">"Place {number}"</span>
  </li>
}
