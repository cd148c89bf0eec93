// Finds the best arrangements without trying them all. Once all but one of the parts are chosen,
// the value rises with the last part's, so a binary search finds the few that are worth a look.
import ./cabinet { Cabinet }
import ./effort { Effort, Exhausted }
import ./estimate {
  Stock, combine, is_overloaded, is_rest_overloaded, join, least_bearable, share_of, slack,
}
import ./judge { Arrangement, Request, judge }
import ./part { Dimensions }
import ./shape { Shape, Wiring }
import ./space { lay_out }

// No request allows as much as this, which is 1000%.
const any_error = 10.0

// What each part of the work costs, in an Effort's steps.
const steps_to_stock = 200
const steps_to_reach = 40
const steps_to_consider = 12
const steps_to_judge = 1500

// The best `per_size` arrangements of one part, then of two, then of three.
pub fn propose(
  request: Request,
  cabinet: Cabinet,
  per_size: Size,
  edit effort: Effort,
) -> List<Arrangement> fails Exhausted {
  effort.spend(steps_to_stock * cabinet.drawers.size)
  pool = usable_stock(request, cabinet)
  floor = least_bearable(pool, request.max_parts, request.voltage)
  var hunt = Hunt { request, cabinet, per_size, floor, pool }
  if not hunt.has_tight_part() { return [] }

  hunt.try_singles(edit effort)
  var found = hunt.take_best()

  if request.max_parts >= 2 {
    hunt.drop_those_that_pass_alone(edit effort)
    hunt.drop_those_with_no_room(2, edit effort)
    hunt.try_pairs(edit effort)
    found.append(hunt.take_best())
  }

  if request.max_parts == 3 {
    hunt.drop_those_with_no_room(3, edit effort)
    hunt.try_triples(edit effort)
    found.append(hunt.take_best())
  }

  found
}

// The drawers that could play a part, in order of value.
fn usable_stock(request: Request, cabinet: Cabinet) -> List<Stock> {
  var pool = List<Stock>()
  for id, drawer in cabinet.drawers {
    part = drawer.part
    if part.kind != request.kind or drawer.count == 0 { continue }
    if part.kind == :capacitor and part.max_voltage < request.voltage { continue }
    if lay_out([part.size], request.space) is none { continue }
    pool.push(Stock(id, part))
  }

  pool.sort_by(stock => (stock.pick.part.amount, stock.pick.id))
  pool
}

// An arrangement, as positions in the pool. A smaller shape ignores those that it doesn't need.
data Candidate { shape: Shape, a: Size, b: Size, c: Size }

// Smaller is better: the worst-case error in millionths, the area, and the drawers to open. The
// rest only settles ties, so that the order never depends on which was found first.
type Rank = (Int, Int, Int, Int, Int, Int, Int)

data Ranked { rank: Rank, candidate: Candidate }

// An arrangement whose value can fall below `floor` would overload a part.
type Hunt {
  request: read Request,
  cabinet: read Cabinet,
  per_size: Size,
  floor: F64,
  pool: List<Stock>,
  best: List<Ranked> = [],
  verdicts: Map<Candidate, Bool> = Map(),
}

// However parts are wired, the whole spreads at least as widely as the tightest of them does.
fn Hunt.has_tight_part(self) -> Bool {
  (least, most) = @window(any_error)
  @pool.any(it => it.high * least <= it.low * most)
}

fn Hunt.try_singles(edit self, edit effort: Effort) {
  for a in 0..@pool.size { @consider(single(a), edit effort) }
}

fn Hunt.drop_those_that_pass_alone(edit self, edit effort: Effort) {
  var kept = List<Stock>()
  for a in 0..@pool.size {
    if not @passes(single(a), edit effort) { kept.push(@pool[a]) }
  }

  @pool = kept
  @verdicts.clear()
}

// A part that leaves no room for even the smallest companions isn't in any arrangement of so many.
fn Hunt.drop_those_with_no_room(edit self, count: Size, edit effort: Effort) {
  space = copy @request.space
  if space.length is none or space.width is none { return }

  effort.spend(steps_to_stock * @pool.size)
  smallest = within_each(@pool.map(it => it.pick.part.size)) else return
  @pool.retain(it => lay_out([it.pick.part.size, smallest, smallest][..count], space) is not none)
  @verdicts.clear()
}

// The largest body that's no larger than any of these, whichever way they're turned.
fn within_each(sizes: [Dimensions]) -> Dimensions? {
  Dimensions {
    length: try sizes.map(it => max(it.length, it.width)).min(),
    width: try sizes.map(it => min(it.length, it.width)).min(),
    height: try sizes.map(it => it.height).min(),
  }
}

fn Hunt.try_pairs(edit self, edit effort: Effort) {
  for wiring in Wiring.all {
    for b in 0..@pool.size {
      effort.spend(steps_to_reach)
      (from, to) = @reach(wiring, @pool[b].value)
      for a in from..min(to, b + 1) { @consider(pair(wiring, a, b), edit effort) }
    }
  }
}

fn Hunt.try_triples(edit self, edit effort: Effort) {
  for shape in Shape.all {
    if shape.count < 3 { continue }
    for c in 0..@pool.size {
      for b in 0..=c {
        effort.spend(steps_to_reach)
        @try_completing(shape, b, c, edit effort)
      }
    }
  }
}

fn Hunt.try_completing(edit self, shape: Shape, b: Size, c: Size, edit effort: Effort) {
  (from, to) = @reach(shape.outer, join(@request.kind, shape.inner, @pool[b].value, @pool[c].value))

  // If all three are wired alike, their order makes no difference.
  end = if shape.outer == shape.inner { min(to, b + 1) } else { to }
  if from >= end { return }

  // If even the largest first part can't shield these two, then none can.
  largest = @pool[end - 1].value
  if is_rest_overloaded(shape, largest, @pool[b], @pool[c], @request.voltage) { return }
  for a in from..end { @consider(Candidate { shape, a, b, c }, edit effort) }
}

fn single(a: Size) -> Candidate { Candidate { shape: :single, a, b: a, c: a } }

fn pair(wiring: Wiring, one: Size, other: Size) -> Candidate {
  Candidate { shape: wiring.pair(), a: min(one, other), b: max(one, other), c: max(one, other) }
}

// The run of the pool whose parts, wired to `rest`, come near enough to be worth a look.
fn Hunt.reach(self, wiring: Wiring, rest: F64) -> (Size, Size) {
  (kind, (least, most)) = (@request.kind, @window(@cutoff()))
  (
    @pool.partition_point(it => join(kind, wiring, it.value, rest) < least),
    @pool.partition_point(it => join(kind, wiring, it.value, rest) <= most),
  )
}

// The least and the most that can pass, with neither more than `cutoff` from its value.
fn Hunt.window(self, cutoff: F64) -> (F64, F64) {
  target = F64(@request.amount)
  (
    max(@floor, target * (1.0 - min(share_of(@request.error.below) + slack, cutoff))),
    target * (1.0 + min(share_of(@request.error.above) + slack, cutoff)),
  )
}

// The largest error that could still get on the list, which shrinks as the list fills.
fn Hunt.cutoff(self) -> F64 {
  if @best.size < @per_size { return any_error }
  last = @best.last() else return 0.0
  F64(last.rank.0 + 1) / 1e6
}

// The checks go from the cheapest to the dearest.
fn Hunt.consider(edit self, candidate: Candidate, edit effort: Effort) {
  effort.spend(steps_to_consider)
  error = @error_of(candidate) else return
  if error > @cutoff() or @overloads(candidate) { return }

  rank = @rank_of(candidate, error)
  place = @best.partition_point(other => other.rank < rank)
  if place >= @per_size or @has_spare_part(candidate, edit effort) { return }
  if not @passes(candidate, edit effort) { return }
  @best.insert(place, Ranked { rank, candidate })
  @best.truncate(@per_size)
}

// Its worst-case distance from the wanted value, or none if it's outside the request on either
// side.
fn Hunt.error_of(self, candidate: Candidate) -> F64? {
  (a, b, c) = (@pool[candidate.a], @pool[candidate.b], @pool[candidate.c])
  target = F64(@request.amount)
  low = combine(@request.kind, candidate.shape, a.low, b.low, c.low)
  high = combine(@request.kind, candidate.shape, a.high, b.high, c.high)
  (least, most) = @window(any_error)
  if low < least or high > most { return none }
  max(target - low, high - target) / target
}

fn Hunt.rank_of(self, candidate: Candidate, error: F64) -> Rank {
  Candidate { shape, a, b, c } = candidate
  area = candidate.positions().sum(at => @pool[at].pick.part.area())
  drawers = if a == b and b == c { 1 } else if a == b or b == c or a == c { 2 } else { 3 }
  ((error * 1e6).round().to_int_clamped(0, 10_000_000), area, drawers, Int(shape), a, b, c)
}

fn Candidate.positions(self) -> List<Size> { [@a, @b, @c][..@shape.count] }

// Parts that pass alone have left the pool, so only a triple can have one to spare.
fn Hunt.has_spare_part(edit self, candidate: Candidate, edit effort: Effort) -> Bool {
  Candidate { shape, a, b, c } = candidate
  shape.count == 3
    and (@passes(pair(shape.inner, b, c), edit effort)
      or @passes(pair(shape.outer, a, b), edit effort)
      or @passes(pair(shape.outer, a, c), edit effort))
}

fn Hunt.passes(edit self, candidate: Candidate, edit effort: Effort) -> Bool {
  if @error_of(candidate) is none or @overloads(candidate) { return false }
  if candidate.shape.count == 3 { return @is_approved(candidate, edit effort) }

  // Each pair is asked about again for every triple that holds it.
  if @verdicts.get(candidate) is some(verdict) { return verdict }
  verdict = @is_approved(candidate, edit effort)
  @verdicts[candidate] = verdict
  verdict
}

fn Hunt.overloads(self, candidate: Candidate) -> Bool {
  Candidate { shape, a, b, c } = candidate
  is_overloaded(shape, @pool[a], @pool[b], @pool[c], @request.voltage)
}

fn Hunt.is_approved(edit self, candidate: Candidate, edit effort: Effort) -> Bool {
  effort.spend(steps_to_judge * candidate.shape.count)
  judge(@arrangement_of(candidate), @request, @cabinet) is not none
}

fn Hunt.arrangement_of(self, candidate: Candidate) -> Arrangement {
  Arrangement { shape: candidate.shape, picks: candidate.positions().map(at => @pool[at].pick) }
}

fn Hunt.take_best(edit self) -> List<Arrangement> {
  best = replace(edit @best, [])
  best.map(ranked => @arrangement_of(ranked.candidate))
}
