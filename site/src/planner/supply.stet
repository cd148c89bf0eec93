// The arrangements that pass one request, in the search's order. There may be millions, so they're
// fetched only as far as a plan turns out to need them.
import ../rules/cabinet { Cabinet }
import ../rules/effort { Effort, Exhausted }
import ../rules/hunt
import ../rules/judge { Arrangement, Request }
import ./allot { Option }

const first_batch = 24

// `known` has all that have fewer than `parts` parts, and then the first few that have that many.
// `batch` is how many of those to ask for next.
pub type Supply {
  pub readonly request: Request,
  pub readonly known: List<Arrangement> = [],
  parts: Int = 1,
  batch: Int = first_batch,
}

pub fn Supply.new(request: Request) -> Supply { Supply { request } }

// The known arrangements, and then one option that stands for all of the rest. That has as few
// parts as any of them could, and takes nothing from the stock. So it's at least as good as each,
// and a best plan that does without it is the best of all.
pub fn Supply.options(self) -> List<Option> {
  var options = @known.map(it => Option { parts: it.picks.size, drawers: drawers_of(it) })
  if @parts <= @request.max_parts { options.push(Option { parts: @parts, drawers: [] }) }
  options
}

pub fn Supply.fetch_more(edit self, cabinet: Cabinet, edit effort: Effort) fails Exhausted {
  request = Request { ..@request, max_parts: @parts }
  found = hunt.propose(request, cabinet, @batch, edit effort)

  // Of those that wire the same parts in different ways, only the first could be planned.
  var seen = Set.of(@known.map(drawers_of))
  newest = found.filter(it => it.picks.size == @parts)
  for arrangement in newest {
    drawers = drawers_of(arrangement)
    if not seen.has(drawers) { @known.push(arrangement) }
    seen.add(drawers)
  }

  (@parts, @batch) = if newest.size < @batch {
    (@parts + 1, first_batch)
  } else {
    (@parts, @batch * 6)
  }
}

fn drawers_of(arrangement: Arrangement) -> List<Int> {
  arrangement.picks.map(pick => pick.id).sorted()
}
