// The repair list: what a board needs, and in how many places.
import json { Json }
import ./judge { Arrangement, Limits, Request }

pub const most_places = 40

pub type Places = Int where 1 <= it <= most_places

// What was taken for one place, with each part's drawer as it was labeled then. The ids in its
// picks only tell those drawers apart, since an import may have given them to others.
pub data Taken { arrangement: Arrangement, labels: List<Text> }
  where labels.size == arrangement.picks.size

// Its first places are the `taken` ones.
pub data Line { key id: Int, name: Text, request: Request, places: Places, taken: List<Taken> = [] }
  where taken.size <= places

// The places of one line that are still to be planned.
pub data Want { line: Int, request: Request, count: Size }

// `full` holds the most places that the line could have.
pub type Refusal = no_places | full(Int) | below_taken | changed

pub type Repair { pub readonly lines: List<Line> = [], next_id: Int = 1 }
  claim @lines.sum(line => Int(line.places)) <= most_places
  claim every line in @lines { line.id < @next_id }

pub Taken is Json
pub Line is Json
pub Repair is Json

pub fn Repair.new() -> Repair { Repair {} }

pub fn Repair.places(self) -> Int { @lines.sum(line => Int(line.places)) }

pub fn Repair.wants(self) -> List<Want> {
  // Each place is either taken or to be planned, by its own line's request, and never both.
  claim result.size == @lines.size
  claim every at, line in @lines {
    (result[at].line, result[at].request) == (line.id, line.request)
      and result[at].count + line.taken.size == line.places
  }

  @lines.map(line => Want {
    line: line.id,
    request: line.request,
    count: line.places - line.taken.size,
  })
}

pub fn Repair.add(edit self, name: Str, request: Request, places: Int) fails Refusal {
  claim succeeds == (places >= 1 and old @places() + places <= 40)
  claim if fails {
    identical(self, old self)
  } else {
    @lines == old @lines + [Line { id: old @next_id, name, request, places }]
  }

  check_room(places, most_places - @places())
  @lines.push(Line { id: @next_id, name, request, places })
  @next_id += 1
}

// `seen` is the line as the person saw it. If another tab has changed it since, this is refused.
pub fn Repair.change(edit self, seen: Line, name: Str, places: Int, limits: Limits) fails Refusal {
  spec request = Request(seen.request.kind, seen.request.amount, limits)
  claim succeeds
    == (old @lines.has(seen)
      and places >= 1
      and places >= seen.taken.size
      and old @places() - seen.places + places <= 40)
  claim if fails {
    identical(self, old self)
  } else {
    any at in 0..old @lines.size {
      (old @lines)[at] == seen
        and @lines
          == (old @lines)[..at] + [Line { ..seen, name, places, request }] + (old @lines)[at + 1..]
    }
  }

  // No line is lost or moved, becomes another value, or forgets what was taken for it. No other
  // line changes at all.
  claim @lines.size == old @lines.size
  claim every at, before in old @lines {
    after = @lines[at]
    (after.id, after.taken) == (before.id, before.taken)
      and (after.request.kind, after.request.amount) == (before.request.kind, before.request.amount)
      and (before.id == seen.id or after == before)
  }

  // Saving a line just as it was changes nothing.
  claim if (seen.name, seen.places, seen.request.limits()) == (name, places, limits) {
    self == old self
  }

  at = @lines.find(seen) else fail Refusal.changed
  if places < seen.taken.size { fail Refusal.below_taken }
  check_room(places, most_places - @places() + seen.places)
  limited = Request(seen.request.kind, seen.request.amount, limits)
  @lines[at] = Line { ..seen, name, places, request: limited }
}

fn check_room(places: Int, room: Int) fails Refusal {
  if places < 1 { fail Refusal.no_places }
  if places > room { fail Refusal.full(room) }
}

// Marks the next places of each line as taken. `taken` has a list for each line.
pub fn Repair.mark_taken(edit self, taken: [List<Taken>]) {
  require taken.size == @lines.size
  require every at, line in @lines { line.taken.size + taken[at].size <= line.places }
  claim @lines.size == old @lines.size
  claim every at, line in old @lines {
    @lines[at] == Line { ..line, taken: line.taken + taken[at] }
  }

  for at, edit line in @lines { line.taken.extend(taken[at]) }
}

pub fn Repair.remove(edit self, id: Int) {
  claim @lines == (old @lines).filter(line => line.id != id)

  @lines.retain(line => line.id != id)
}

pub fn Repair.clear(edit self) {
  claim @lines.is_empty()

  @lines.clear()
}
