// What's shown in place of an empty shortlist.
import icons { Icon }
import ../inventory/store
import ../notation/quantities { error_text, unbroken, voltage_text }
import ../rules/judge { Request }
import ./advice { Obstacle }

pub view NoMatch(request: Request, obstacles: List<Obstacle>, on.ease: Obstacle) {
  has_stock = store.owned.drawers.any((_, it) => it.part.kind == request.kind and it.count > 0)

  <div class="no-match">
    <h3><Icon name={icons.search_x}/>"Nothing in your drawers passes"</h3>
    if not has_stock {
      <p>"You have no {request.kind.name}s in stock. Add some under “Your drawers”."</p>
    } else if obstacles.is_empty() {
      <p>"Easing any one limit wouldn't be enough, even with half the value allowed as error."</p>
    }
    for at, obstacle in obstacles key at {
      (reason, remedy) = words_for(obstacle, request)
      <p>
        <span>{unbroken(reason)}</span>
        if remedy is some(label) {
          <button type="button" on.click={on.ease(obstacle)}>{label}</button>
        }
      </p>
    }
  </div>
}

// The voltage is a fact about the circuit, so there's no button that wishes it away.
fn words_for(obstacle: Obstacle, request: Request) -> (Text, Text?) {
  match obstacle {
    :error(error) => (
      "The closest that you can get is within {error_text(error).replace("±", "")}.",
      "Allow {error_text(error)}",
    )
    :parts => ("It can be done with more parts.", "Allow three parts")
    :space => ("It can be done, but not in that space.", "Lift the space limit")
    :voltage => (
      "You have the value, but {voltage_text(request.voltage)} across it would overload a part.",
      none,
    )
  }
}
