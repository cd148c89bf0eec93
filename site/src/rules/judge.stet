// The one place that decides whether an arrangement passes. The search only proposes.
import json { Json }
import ./cabinet { Cabinet, Pick, owns }
import ./load
import ./load_proof
import ./part { Part }
import ./peak_proof
import ./physics {
  Ratio, all_highest, all_lowest, at_most, could_be, is_between, measured, ratio, survives,
}
import ./range { Range }
import ./shape { Shape }
import ./space { Space, Spot, can_fit, is_layout, lay_out }
import ./units { Allowance, Amount, Kind, Millivolts, whole }

pub type PartCount = Int where 1 <= it <= 3

// What someone needs. It holds no text, so how a value was written can't affect a search.
pub data Request {
  kind: Kind,
  amount: Amount,
  error: Allowance,
  voltage: Millivolts,
  space: Space = Space {},
  max_parts: PartCount = 3,
}

pub Request is Json

// All of a request but its kind and its value.
pub data Limits { error: Allowance, voltage: Millivolts, space: Space, max_parts: PartCount }

pub fn Request.new(kind: Kind, amount: Amount, limits: Limits) -> Request {
  claim (result.kind, result.amount) == (kind, amount) and result.limits() == limits

  Limits { error, voltage, space, max_parts } = limits
  Request { kind, amount, error, voltage, space, max_parts }
}

pub fn Request.limits(self) -> Limits {
  Limits { error: @error, voltage: @voltage, space: @space, max_parts: @max_parts }
}

pub fn Request.allowed(self) -> Range { range.around(@amount, @error) }

pub data Arrangement { shape: Shape, picks: List<Pick> } where picks.size == shape.count

pub Arrangement is Json

pub fn Arrangement.parts(self) -> List<Part> { @picks.map(pick => pick.part) }

// An arrangement that has passed, with its worst-case range and its parts' places in the gap.
pub data Match { arrangement: Arrangement, range: Range, spots: List<Spot> }

// All that the page promises about a match.
pub spec fn is_sound(found: Match, request: Request, cabinet: Cabinet) -> Bool {
  (shape, parts) = (found.arrangement.shape, found.arrangement.parts())
  parts.size <= request.max_parts
    and parts.all(part => part.kind == request.kind)
    and owns(cabinet, found.arrangement.picks)
    and is_layout(found.spots, parts.map(part => part.size), request.space)
    and found.range.low.value() == measured(request.kind, shape, all_lowest(parts))
    and found.range.high.value() == measured(request.kind, shape, all_highest(parts))
    and always_works(shape, parts, request)
}

spec fn always_works(shape: Shape, parts: [Part], request: Request) -> Bool {
  require parts.size == shape.count

  every values: List<Ratio> {
    if could_be(values, parts) { works(shape, parts, values, request) }
  }
}

// Whether parts with these real values give what was asked for, and all survive it.
spec fn works(shape: Shape, parts: [Part], values: [Ratio], request: Request) -> Bool {
  require parts.size == shape.count and values.size == shape.count

  real = measured(request.kind, shape, values)
  is_between(
    request.amount * (whole - request.error.below),
    real,
    request.amount * (whole + request.error.above),
  ) and every at in 0..parts.size { survives(shape, parts, values, at, request.voltage) }
}

// What it takes to pass, in terms of real parts and not of the judge's own sums.
pub spec fn should_pass(arrangement: Arrangement, request: Request, cabinet: Cabinet) -> Bool {
  parts = arrangement.parts()
  parts.size <= request.max_parts
    and parts.all(part => part.kind == request.kind)
    and owns(cabinet, arrangement.picks)
    and can_fit(parts.map(part => part.size), request.space)
    and always_works(arrangement.shape, parts, request)
}

pub fn judge(arrangement: Arrangement, request: Request, cabinet: Cabinet) -> Match? {
  claim (result is not none) == should_pass(arrangement, request, cabinet)
  claim if result is some(found) {
    found.arrangement == arrangement and is_sound(found, request, cabinet)
  }

  (shape, parts) = (arrangement.shape, arrangement.parts())
  if parts.size > request.max_parts or parts.any(part => part.kind != request.kind) { return none }
  if not cabinet.has(arrangement.picks) { return none }
  spots = try lay_out(parts.map(part => part.size), request.space)

  prove if always_works(shape, parts, request) { worst_cases_pass(shape, parts, request) } by {
    worst_cases_are_real(shape, parts, request)
  }

  worst = range.worst_case(request.kind, shape, parts)
  if not worst.is_within(request.allowed()) { return none }
  for at in 0..parts.size {
    invariant every done in 0..at { load.peak_is_rated(shape, parts, done, request.voltage) }

    if not load.is_rated(shape, parts, at, request.voltage) { return none }
  }

  prove every values: List<Ratio> {
    if could_be(values, parts) { works(shape, parts, values, request) }
  } by {
    if could_be(values, parts) { worst_cases_suffice(shape, parts, values, request) }
  }

  Match { arrangement, range: worst, spots }
}

pub table Limit | label: Str {
  error         | "allowed error"
  voltage       | "voltage"
  parts         | "most parts"
  space         | "space"
}

// The limits that keep an arrangement from passing. It's for parts that have left their drawers,
// which the judge would refuse whatever the request.
pub fn broken_limits(arrangement: Arrangement, request: Request) -> List<Limit> {
  // If it finds none, the judge would pass those parts from any drawers that held them.
  claim every cabinet: Cabinet {
    if owns(cabinet, arrangement.picks)
        and arrangement.parts().all(part => part.kind == request.kind) {
      result.is_empty() == should_pass(arrangement, request, cabinet)
    }
  }

  (shape, parts) = (arrangement.shape, arrangement.parts())
  prove if always_works(shape, parts, request) { worst_cases_pass(shape, parts, request) } by {
    worst_cases_are_real(shape, parts, request)
  }

  prove if worst_cases_pass(shape, parts, request) { always_works(shape, parts, request) } by {
    prove every values: List<Ratio> {
      if could_be(values, parts) { works(shape, parts, values, request) }
    } by {
      if could_be(values, parts) { worst_cases_suffice(shape, parts, values, request) }
    }
  }

  var broken = List<Limit>()
  worst = range.worst_case(request.kind, shape, parts)
  if not worst.is_within(request.allowed()) { broken.push(:error) }
  if not load.are_rated(shape, parts, request.voltage) { broken.push(:voltage) }
  if parts.size > request.max_parts { broken.push(:parts) }
  if lay_out(parts.map(part => part.size), request.space) is none { broken.push(:space) }
  broken
}

// What the judge works out: the two ends of the range, and each part's peak load.
spec fn worst_cases_pass(shape: Shape, parts: [Part], request: Request) -> Bool {
  require parts.size == shape.count

  least = ratio(request.amount * (whole - request.error.below))
  most = ratio(request.amount * (whole + request.error.above))
  at_most(least, measured(request.kind, shape, all_lowest(parts)))
    and at_most(measured(request.kind, shape, all_highest(parts)), most)
    and every at in 0..parts.size { load.peak_is_rated(shape, parts, at, request.voltage) }
}

proof fn worst_cases_suffice(shape: Shape, parts: [Part], values: [Ratio], request: Request) {
  require parts.size == shape.count and could_be(values, parts)
  require worst_cases_pass(shape, parts, request)
  claim works(shape, parts, values, request)

  physics.stays_between(request.kind, shape, parts, values)
  prove every at in 0..parts.size { survives(shape, parts, values, at, request.voltage) } by {
    load_proof.rated_survives(shape, parts, values, at, request.voltage)
  }
}

proof fn worst_cases_are_real(shape: Shape, parts: [Part], request: Request) {
  require parts.size == shape.count and always_works(shape, parts, request)
  claim worst_cases_pass(shape, parts, request)

  prove could_be(all_lowest(parts), parts) and could_be(all_highest(parts), parts)
  prove every at in 0..parts.size { load.peak_is_rated(shape, parts, at, request.voltage) } by {
    peak_proof.survivor_is_rated(shape, parts, at, request.voltage)
  }
}
