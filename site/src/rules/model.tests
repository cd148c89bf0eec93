// A slow, plain search for the tests to compare with. It's written from the brief, and has its own
// arithmetic, circuits and packing, so that it shares no mistake with the judge.
import big { Integer }
import ./cabinet { Cabinet, Pick }
import ./judge { Arrangement, Request }
import ./part { Dimensions, Part }
import ./shape { Shape }
import ./space { Space }
import ./units { Kind }

pub data Exact { top: Integer, bottom: Integer }

pub fn exact(top: Int, bottom: Int = 1) -> Exact {
  Exact { top: Integer.from_int(top), bottom: Integer.from_int(bottom) }
}

pub fn Exact.plus(self, other: Exact) -> Exact {
  Exact {
    top: @top.mul(other.bottom).add(other.top.mul(@bottom)),
    bottom: @bottom.mul(other.bottom),
  }
}

pub fn Exact.minus(self, other: Exact) -> Exact { @plus(other.times(exact(-1))) }

pub fn Exact.times(self, other: Exact) -> Exact {
  Exact { top: @top.mul(other.top), bottom: @bottom.mul(other.bottom) }
}

pub fn Exact.over(self, other: Exact) -> Exact {
  Exact { top: @top.mul(other.bottom), bottom: @bottom.mul(other.top) }
}

pub fn Exact.exceeds(self, other: Exact) -> Bool { @minus(other).top.sign() > 0 }

pub fn Exact.rounded(self, rounding: Round) -> Int {
  @top.div_rounded(@bottom, rounding)?.to_int() else panic("the tests' figures are small")
}

fn larger(a: Exact, b: Exact) -> Exact {
  if a.exceeds(b) { a } else { b }
}

fn in_a_row(kind: Kind, a: Exact, b: Exact) -> Exact {
  if kind == :resistor { a.plus(b) } else { a.times(b).over(a.plus(b)) }
}

fn beside(kind: Kind, a: Exact, b: Exact) -> Exact {
  if kind == :capacitor { a.plus(b) } else { a.times(b).over(a.plus(b)) }
}

pub fn value_of(kind: Kind, shape: Shape, values: [Exact]) -> Exact {
  match shape {
    :single => values[0]
    :series_2 => in_a_row(kind, values[0], values[1])
    :parallel_2 => beside(kind, values[0], values[1])
    :series_3 => in_a_row(kind, in_a_row(kind, values[0], values[1]), values[2])
    :parallel_3 => beside(kind, beside(kind, values[0], values[1]), values[2])
    :before_a_pair => in_a_row(kind, values[0], beside(kind, values[1], values[2]))
    :beside_a_row => beside(kind, values[0], in_a_row(kind, values[1], values[2]))
  }
}

fn ends_of(part: Part) -> [Exact; 2] {
  [
    exact(part.amount).times(exact(10_000 - part.tolerance.below, 10_000)),
    exact(part.amount).times(exact(10_000 + part.tolerance.above, 10_000)),
  ]
}

// Every way to put each part at one end of its tolerance.
fn corners(parts: [Part]) -> List<List<Exact>> {
  List.filled_by(1 << parts.size, choice => {
    List.filled_by(parts.size, at => ends_of(parts[at])[(choice >> at) & 1])
  })
}

// How far the value can fall short of the wanted one, and how far it can overshoot, as shares of
// it.
pub fn worst_each_way(arrangement: Arrangement, request: Request) -> (Exact, Exact) {
  wanted = exact(request.amount)
  var below = exact(0), above = exact(0)
  for values in corners(arrangement.parts()) {
    value = value_of(request.kind, arrangement.shape, values)
    below = larger(below, wanted.minus(value).over(wanted))
    above = larger(above, value.minus(wanted).over(wanted))
  }

  (below, above)
}

// The furthest that it can be from the wanted one.
pub fn worst_error(arrangement: Arrangement, request: Request) -> Exact {
  (below, above) = worst_each_way(arrangement, request)
  larger(below, above)
}

// The voltage across one resistor, by Ohm's law.
fn across(shape: Shape, values: [Exact], at: Size, voltage: Exact) -> Exact {
  current = voltage.over(value_of(:resistor, shape, values))
  match (shape, at) {
    (:single | :parallel_2 | :parallel_3, _) | (:beside_a_row, 0) => voltage
    (:series_2 | :series_3, _) | (:before_a_pair, 0) => current.times(values[at])
    (:before_a_pair, _) => voltage.minus(current.times(values[0]))
    (:beside_a_row, _) => voltage.over(values[1].plus(values[2])).times(values[at])
  }
}

// What a resistor sees of the others when the supply is shorted. It's hottest if it equals that.
fn source_resistance(shape: Shape, values: [Exact], at: Size) -> Exact {
  match (shape, at) {
    (:series_2 | :series_3, _) => value_of(:resistor, shape, values).minus(values[at])
    (:before_a_pair, _) => beside(:resistor, values[(at + 1) % 3], values[(at + 2) % 3])
    (:beside_a_row, 1 | 2) => values[3 - at]
    else => exact(0)
  }
}

// The most millivolts and microwatts that one part can get.
pub fn peak_load(arrangement: Arrangement, at: Size, voltage: Int) -> (Exact, Exact) {
  (shape, parts) = (arrangement.shape, arrangement.parts())
  if parts[at].kind == :capacitor { return (exact(voltage), exact(0)) }

  [low, high] = ends_of(parts[at])
  var trials = corners(parts)
  for corner in corners(parts) {
    var values = corner
    values[at] = source_resistance(shape, corner, at)
    if values[at].exceeds(low) and high.exceeds(values[at]) { trials.push(values) }
  }

  var millivolts = exact(0), microwatts = exact(0)
  for values in trials {
    got = across(shape, values, at, exact(voltage))
    millivolts = larger(millivolts, got)
    microwatts = larger(microwatts, got.times(got).over(values[at].over(exact(1000))))
  }

  (millivolts, microwatts)
}

const orders = [[0, 1, 2], [0, 2, 1], [1, 0, 2], [1, 2, 0], [2, 0, 1], [2, 1, 0]]

// Any packing can be told by two orders of its parts. One part is left of another if it comes first
// in both, and below it if it comes first in `upward` alone. This tries them all, with each part
// both ways round.
pub fn fits(sizes: [Dimensions], space: Space) -> Bool {
  if sizes.any(size => size.height > (space.height else size.height)) { return false }

  for turns in 0..(1 << sizes.size) {
    for upward in orders {
      for downward in orders {
        (length, width) = covered(sizes, turns, upward, downward)
        if length <= (space.length else length) and width <= (space.width else width) {
          return true
        }
      }
    }
  }

  false
}

fn covered(sizes: [Dimensions], turns: Int, upward: [Int], downward: [Int]) -> (Int, Int) {
  var rights = [0; 3], tops = [0; 3]
  for done, at in upward {
    size = sizes.get(at) else continue
    for other in upward[..done] {
      if downward.first_where(it => it == other or it == at) == other {
        rights[at] = max(rights[at], rights[other])
      } else {
        tops[at] = max(tops[at], tops[other])
      }
    }

    is_turned = (turns >> at) & 1 == 1
    rights[at] += if is_turned { size.width } else { size.length }
    tops[at] += if is_turned { size.length } else { size.width }
  }

  (rights.max() else 0, tops.max() else 0)
}

pub fn passes(arrangement: Arrangement, request: Request, cabinet: Cabinet) -> Bool {
  parts = arrangement.parts()
  if parts.size > request.max_parts or parts.any(part => part.kind != request.kind) { return false }
  for id, drawer in cabinet.drawers {
    if arrangement.picks.count(pick => pick.id == id) > drawer.count { return false }
  }

  (below, above) = worst_each_way(arrangement, request)
  if below.exceeds(exact(request.error.below, 10_000)) { return false }
  if above.exceeds(exact(request.error.above, 10_000)) { return false }
  for at, part in parts {
    (millivolts, microwatts) = peak_load(arrangement, at, request.voltage)
    if millivolts.exceeds(exact(part.max_voltage)) { return false }
    if microwatts.exceeds(exact(part.max_power else 0)) { return false }
  }

  fits(parts.map(part => part.size), request.space)
}

// What's left when a part is taken away, and the others are wired as they were.
table without(shape: Shape, at: Int) -> Shape {
  :series_2 or :parallel_2 | _ => :single
  :series_3                | _ => :series_2
  :before_a_pair           | 0 => :parallel_2
  :before_a_pair           | _ => :series_2
  :beside_a_row            | 0 => :series_2
  _                        | _ => :parallel_2
}

fn has_spare_parts(arrangement: Arrangement, request: Request, cabinet: Cabinet) -> Bool {
  if arrangement.shape == :single { return false }

  for at in 0..arrangement.picks.size {
    picks = arrangement.picks[..at] + arrangement.picks[at + 1..]
    fewer = Arrangement { shape: without(arrangement.shape, at), picks }
    if passes(fewer, request, cabinet) or has_spare_parts(fewer, request, cabinet) { return true }
  }

  false
}

// Names an arrangement so that those that differ only by swapping like places get the same name.
pub fn name_of(arrangement: Arrangement) -> Text {
  var ids = arrangement.picks.map(pick => pick.id)
  fixed = if arrangement.shape is :before_a_pair | :beside_a_row { 1 } else { 0 }
  ids[fixed..].sort()
  "{arrangement.shape.name} {ids.map(id => "{id}").join(" ")}"
}

// Puts every part in every place.
pub fn every_arrangement(cabinet: Cabinet) -> List<Arrangement> {
  picks = cabinet.drawers.map((id, drawer) => Pick { id, part: drawer.part })
  var by_name = Map<Text, Arrangement>()
  for shape in Shape.all {
    for a in picks {
      for b in picks {
        for c in picks {
          arrangement = Arrangement { shape, picks: [a, b, c][..shape.count] }
          by_name[name_of(arrangement)] = arrangement
        }
      }
    }
  }

  by_name.values()
}

pub fn every_match(request: Request, cabinet: Cabinet) -> List<Arrangement> {
  every_arrangement(cabinet)
    .filter(it => passes(it, request, cabinet) and not has_spare_parts(it, request, cabinet))
}
