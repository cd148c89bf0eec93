// The repair list: what a board needs, and in how many places.
import json { Json }
import ./judge { Request }

pub const most_places = 40

pub type Places = Int where 1 <= it <= most_places

pub data Line { key id: Int, name: Text, request: Request, places: Places }

// The places of one line that are still to be planned.
pub data Want { line: Int, request: Request, count: Size }

// `full` holds the most places that the line could have.
pub type Refusal = no_places | full(Int) | changed

pub type Repair { pub readonly lines: List<Line> = [], next_id: Int = 1 }
  claim @lines.sum(line => Int(line.places)) <= most_places
  claim every line in @lines { line.id < @next_id }

pub Line is Json
pub Repair is Json

pub fn Repair.new() -> Repair { Repair {} }

pub fn Repair.places(self) -> Int { @lines.sum(line => Int(line.places)) }

pub fn Repair.wants(self) -> List<Want> {
  @lines.map(line => Want { line: line.id, request: line.request, count: line.places })
}

pub fn Repair.add(edit self, name: Str, request: Request, places: Int) fails Refusal {
  claim succeeds == (places >= 1 and old @places() + places <= 40)
  claim if fails { identical(self, old self) } else {
    @lines == old @lines + [Line { id: old @next_id, name, request, places }]
  }

  check_room(places, most_places - @places())
  @lines.push(Line { id: @next_id, name, request, places })
  @next_id += 1
}

// `seen` is the line as the person saw it. If another tab has changed it since, this is refused.
pub fn Repair.change(edit self, seen: Line, name: Str, places: Int) fails Refusal {
  claim succeeds
    == (old @lines.has(seen) and places >= 1 and old @places() - seen.places + places <= 40)
  claim if fails { identical(self, old self) } else {
    any at in 0..old @lines.size {
      (old @lines)[at] == seen
        and @lines == (old @lines)[..at] + [Line { ..seen, name, places }] + (old @lines)[at + 1..]
    }
  }

  at = @lines.find(seen) else fail Refusal.changed
  check_room(places, most_places - @places() + seen.places)
  @lines[at] = Line { ..seen, name, places }
}

fn check_room(places: Int, room: Int) fails Refusal {
  if places < 1 { fail Refusal.no_places }
  if places > room { fail Refusal.full(room) }
}

pub fn Repair.remove(edit self, id: Int) {
  claim @lines == (old @lines).filter(line => line.id != id)

  @lines.retain(line => line.id != id)
}

pub fn Repair.clear(edit self) {
  claim @lines.is_empty()

  @lines.clear()
}
