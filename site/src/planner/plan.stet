// A plan for the repair list. Drafts only propose, and this file alone can make a Plan.
import ../rules/cabinet { Cabinet, Pick, owns }
import ../rules/effort { quick_steps }
import ../rules/judge { Match, Request, is_sound, judge }
import ../rules/repair { Line, Repair, Taken, Want }
import ./draft { Draft }

// In a thorough plan, each kind of part gets this many steps. On a desktop they take about 2 s.
const most_steps = 600_000_000

// What one line gets. Its first places are `filled`, and the rest are empty. It's hopeless if
// nothing in the drawers passes, even with no other place in the way.
pub data Share { want: Want, filled: List<Match>, is_hopeless: Bool }

pub fn Share.empty(self) -> Int { @want.count - @filled.size }

// What the line keeps of its filled places, once their parts are taken from this cabinet.
fn Share.as_taken(self, cabinet: Cabinet) -> List<Taken> {
  claim result.map(it => it.arrangement) == @filled.map(found => found.arrangement)
  claim every place in result {
    every at, pick in place.arrangement.picks {
      if cabinet.drawers.get(pick.id) is some(drawer) { place.labels[at] == drawer.label }
    }
  }

  @filled.map(found => {
    Taken { arrangement: found.arrangement, labels: cabinet.labels(found.arrangement.picks) }
  })
}

// `cabinet` is the drawers that it was made for. If it isn't settled, a better plan may exist.
pub type Plan {
  pub readonly cabinet: Cabinet,
  pub readonly shares: List<Share>,
  pub readonly is_settled: Bool,
}
  // Every planned arrangement passes its own place's request.
  claim every share in @shares {
    share.filled.size <= share.want.count
      and every found in share.filled { is_sound(found, share.want.request, @cabinet) }
  }
  // The plan as a whole never uses more of a part than is owned.
  claim owns(@cabinet, picks_of(@shares))

fn picks_of(shares: [Share]) -> List<Pick> {
  shares.flat_map(share => share.filled.flat_map(found => found.arrangement.picks))
}

pub fn Plan.picks(self) -> List<Pick> { picks_of(@shares) }

pub fn Plan.share_for(self, line: Int) -> Share? {
  @shares.first_where(share => share.want.line == line)
}

pub fn Plan.is_for(self, wants: [Want], cabinet: Cabinet) -> Bool {
  @shares.map(share => share.want) == wants and @cabinet == cabinet
}

// Takes the plan's parts off the stock, and marks its places as taken. If the drawers or the list
// aren't what it was made for any more, it does nothing and returns false.
pub fn Plan.take_all(self, edit stock: Cabinet, edit list: Repair) -> Bool {
  claim result == @is_for((old list).wants(), old stock)
  claim if not result { identical(stock, old stock) and identical(list, old list) }

  // It removes exactly the plan's parts.
  claim stock.drawers.size == old stock.drawers.size
  claim if result {
    every id, before in old stock.drawers {
      stock.drawers.get(id) is some(after)
        and after.count == before.count - @picks().count(pick => pick.id == id)
        and (after.part, after.label) == (before.part, before.label)
    }
  }

  // Each line keeps what it had, and adds what was planned for it, with the drawers that held it.
  claim list.lines.size == old list.lines.size
  claim if result {
    every at, line in old list.lines {
      list.lines[at] == Line { ..line, taken: line.taken + @shares[at].as_taken(old stock) }
    }
  }

  // It can't be taken twice, even if the drawers are filled up again.
  claim if result and @shares.any(share => share.filled.size > 0) {
    not @is_for(list.wants(), old stock)
  }

  if not @is_for(list.wants(), stock) { return false }
  list.mark_taken(@shares.map(share => share.as_taken(stock)))
  stock.take_out(@picks())
}

// The best plan, if it can be settled too quickly for anyone to notice the wait.
pub fn quick(wants: [Want], cabinet: Cabinet) -> Plan? {
  claim if result is some(plan) { plan.is_for(wants, cabinet) }

  drafted = draft.attempt(places_of(wants), cabinet, quick_steps)
  if drafted.is_settled { approve(drafted, wants, cabinet) } else { none }
}

// The best plan, or a fair one if that can't be settled in a few seconds.
pub fn thorough(wants: [Want], cabinet: Cabinet) -> Plan {
  claim result.is_for(wants, cabinet)

  approve(draft.complete(places_of(wants), cabinet, most_steps), wants, cabinet)
}

fn places_of(wants: [Want]) -> List<Request> {
  wants.flat_map(want => List.filled(want.count, want.request))
}

fn approve(drafted: Draft, wants: [Want], cabinet: Cabinet) -> Plan {
  claim result.is_for(wants, cabinet)

  var shares = List<Share>()
  for at, want in wants {
    // Earlier lines that ask for the same thing come first.
    earlier = wants[..at].filter(it => it.request == want.request).sum(it => it.count)
    shares.push(share_of(drafted, want, earlier, cabinet))
  }

  if not cabinet.has(picks_of(shares)) { panic("a draft uses only parts that are in stock") }
  Plan { cabinet, shares, is_settled: drafted.is_settled }
}

fn share_of(drafted: Draft, want: Want, earlier: Int, cabinet: Cabinet) -> Share {
  chosen = drafted.chosen.get(want.request) else []
  var filled = List<Match>()
  for place in 0..want.count {
    arrangement = chosen.get(earlier + place) else break
    filled.push(
      judge(arrangement, want.request, cabinet) else panic("a drafted arrangement passes")
    )
  }

  Share { want, filled, is_hopeless: drafted.hopeless.has(want.request) }
}
