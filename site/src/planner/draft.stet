// Proposes an arrangement for each place. plan.stet has the last word on whether they'll do.
import ../rules/cabinet { Cabinet }
import ../rules/effort { Effort, Exhausted, unbounded }
import ../rules/hunt
import ../rules/judge { Arrangement, Request }
import ../rules/units { Kind }
import ./allot { Choice, Puzzle, allot }
import ./supply { Supply }

// `chosen` has what each request's places get, in their order, and any further ones are empty.
// Nothing in the drawers passes those that are `hopeless`.
pub data Draft {
  chosen: Map<Request, List<Arrangement>> = Map(),
  hopeless: Set<Request> = Set(),
  is_settled: Bool = true,
}

// The best draft, if that takes no more than so many steps for each kind of part. If not, it's the
// best that was come across, which may be poor.
pub fn attempt(places: [Request], cabinet: Cabinet, steps: Int) -> Draft {
  var draft = Draft {}

  // Resistors and capacitors never compete, and two small puzzles are easier than one large one.
  for kind in Kind.all {
    var effort = Effort { left: steps }
    draft.settle(places.filter(place => place.kind == kind), cabinet, edit effort) catch _ {
      draft.is_settled = false
    }
  }

  draft
}

// Like `attempt`, but one that isn't settled still fills as many places as taking first cards
// would, and leaves none empty that the leftover parts could fill. That takes a search for each
// place.
pub fn complete(places: [Request], cabinet: Cabinet, steps: Int) -> Draft {
  var draft = attempt(places, cabinet, steps)
  if draft.is_settled { return draft }

  has_begun = draft.filled() > 0
  draft.fill_up(places, cabinet)

  // Unless two places could be filled, there's nothing to share out, and first cards are the best.
  if places.count(it => not draft.hopeless.has(it)) < 2 {
    return Draft { ..first_cards(places, cabinet, draft.hopeless), is_settled: true }
  }

  // One that was filled up from nothing is first cards already, and they can't beat a full one.
  if not has_begun or draft.filled() == places.size { return draft }

  in_turn = first_cards(places, cabinet, draft.hopeless)
  if in_turn.filled() > draft.filled() { in_turn } else { draft }
}

// What taking each place's first card in turn would give.
fn first_cards(places: [Request], cabinet: Cabinet, hopeless: Set<Request>) -> Draft {
  var draft = Draft { hopeless, is_settled: false }
  draft.fill_up(places, cabinet)
  draft
}

fn Draft.filled(self) -> Int { @chosen.values().sum(chosen => chosen.size) }

// Gives each empty place in turn its first card, from the parts that are left.
fn Draft.fill_up(edit self, places: [Request], cabinet: Cabinet) {
  var left = copy cabinet
  for _, chosen in @chosen {
    for arrangement in chosen { _ = left.take_out(arrangement.picks) }
  }

  // The stock only shrinks, so a request's first card stays first until its parts run out.
  var cards = Map<Request, Arrangement>()
  for at, request in places {
    // With more than this, the place is filled. With fewer, an earlier one has found nothing.
    edit chosen = @chosen.get_or_insert(request, [])
    if chosen.size != places[..at].count(it => it == request) or @hopeless.has(request) { continue }

    card = if cards.get(request) is some(last) and left.has(last.picks) {
      some(last)
    } else {
      first_card(request, left)
    }

    if card is some(found) {
      _ = left.take_out(found.picks)
      chosen.push(found)
      cards[request] = found
    } else if chosen.is_empty() and first_card(request, cabinet) is none {
      @hopeless.add(request)
    }
  }
}

// Triples take far the longest, so they're only looked for if nothing smaller passes.
fn first_card(request: Request, cabinet: Cabinet) -> Arrangement? {
  for max_parts in 1..=request.max_parts {
    narrowed = Request { ..request, max_parts }
    cards = unbounded(effort => hunt.propose(narrowed, cabinet, 1, edit effort))
    if cards.first() is some(card) { return card }
  }

  none
}

// Solves the puzzle with the arrangements that are known, and again with more of them for as long
// as the answer calls on some that aren't.
fn Draft.settle(edit self, places: [Request], cabinet: Cabinet, edit effort: Effort)
    fails Exhausted {
  var supplies = List<Supply>(), groups = Map<Request, Int>()
  for request in places {
    if groups.has(request) { continue }
    groups[request] = supplies.size
    supplies.push(Supply(request))
  }

  stock = Map.of(cabinet.drawers.map((id, drawer) => (id, Int(drawer.count))), entry => entry)
  var lacking = Set.of(groups.values())
  while not lacking.is_empty() {
    for group in lacking { supplies[group].fetch_more(cabinet, edit effort) }
    puzzle = Puzzle {
      options: supplies.map(it => it.options()),
      places: places.filter_map(request => groups.get(request)),
      stock: copy stock,
    }

    var so_far = List<Choice>()
    choices = allot(puzzle, edit so_far, edit effort) catch exhausted {
      if not so_far.is_empty() { @adopt(so_far.sorted_by(it => it.option), supplies) }
      fail exhausted
    }

    @adopt(choices, supplies)
    lacking =
      Set.of(choices.filter(it => it.option == supplies[it.group].known.size).map(it => it.group))
  }

  for it in supplies {
    if it.options().is_empty() { @hopeless.add(it.request) }
  }
}

fn Draft.adopt(edit self, choices: [Choice], supplies: [Supply]) {
  for group, source in supplies {
    @chosen[source.request] =
      choices.filter(it => it.group == group).filter_map(it => source.known.get(it.option))
  }
}
