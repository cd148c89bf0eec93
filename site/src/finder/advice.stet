// When nothing passes, this finds which one limit is in the way.
import ../rules/cabinet { Cabinet }
import ../rules/effort { Effort, Exhausted }
import ../rules/judge { Request }
import ../rules/search { search_within }
import ../rules/space { Space }
import ../rules/units { Allowance, BasisPoints }
import ./figures

// `error` holds the least error that lets something pass.
pub type Obstacle = error(Allowance) | parts | space | voltage

// Past this, a part isn't a substitute at all.
const widest_error = 5000

pub fn obstacles(request: Request, cabinet: Cabinet, edit effort: Effort) -> List<Obstacle>
    fails Exhausted {
  var found = List<Obstacle>()
  if least_error(request, cabinet, edit effort) is some(error) { found.push(:error(error)) }

  eased: List<(Obstacle, Request)> = [
    (:parts, Request { ..request, max_parts: 3 }),
    (:space, Request { ..request, space: Space {} }),
    (:voltage, Request { ..request, voltage: 0 }),
  ]
  for (obstacle, easier) in eased {
    if easier != request and not search_within(easier, cabinet, 1, edit effort).is_empty() {
      found.push(obstacle)
    }
  }

  found
}

// The smaller side is raised first, and both once they're level.
fn raised(error: Allowance, level: BasisPoints) -> Allowance {
  Allowance { below: max(error.below, level), above: max(error.above, level) }
}

// A loose search hides the arrangements that only a tighter one needs. So this searches again, just
// inside the best so far, until nothing is left. The order favors neither side, so with a lopsided
// error that may gain only a point at a time. Every other search therefore halves what's in doubt.
fn least_error(request: Request, cabinet: Cabinet, edit effort: Effort) -> Allowance?
    fails Exhausted {
  error = request.error
  var too_low: Int = min(error.below, error.above), enough = widest_error + 1, halves = false
  while too_low + 1 < enough {
    level = if halves { (too_low + enough) / 2 } else { enough - 1 }
    looser = Request { ..request, error: raised(error, level) }
    needed = search_within(looser, cabinet, 1, edit effort).map(found => {
      (low, high) = figures.offsets(found.range, request.amount)
      max(if -low > error.below { -low } else { 0 }, if high > error.above { high } else { 0 })
    })

    halves = not halves and enough <= widest_error
    if needed.min() is some(best) { enough = best } else { too_low = level }
  }

  if enough <= widest_error { raised(error, enough) } else { none }
}
