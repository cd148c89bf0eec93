// When nothing passes, this finds which one limit is in the way.
import ../rules/cabinet { Cabinet }
import ../rules/judge { Request }
import ../rules/search { search }
import ../rules/space { Space }
import ../rules/units { BasisPoints }
import ./figures

// `error` holds the least error that lets something pass.
pub type Obstacle = error(BasisPoints) | parts | space | voltage

// Past this, a part isn't a substitute at all.
const widest_error = 5000

pub fn obstacles(request: Request, cabinet: Cabinet) -> List<Obstacle> {
  var found = List<Obstacle>()
  if least_error(request, cabinet) is some(points) { found.push(:error(points)) }

  eased: List<(Obstacle, Request)> = [
    (:parts, Request { ..request, max_parts: 3 }),
    (:space, Request { ..request, space: Space {} }),
    (:voltage, Request { ..request, voltage: 0 }),
  ]
  for (obstacle, easier) in eased {
    if easier != request and not search(easier, cabinet, 1).is_empty() { found.push(obstacle) }
  }

  found
}

// A loose search hides the arrangements that only a tighter one needs. So this searches again, just
// inside the best so far, until nothing is left.
fn least_error(request: Request, cabinet: Cabinet) -> BasisPoints? {
  var least: BasisPoints? = none
  var error = widest_error
  while error > request.error {
    needed = search(Request { ..request, error }, cabinet, 1).map(found => {
      (low, high) = figures.offsets(found.range, request.amount)
      max(-low, high)
    })

    best = needed.min() else break
    least = best
    error = best - 1
  }

  least
}
