import ../notation/quantities { amount_text }
import ./cabinet { Drawer, Pick }
import ./effort { unbounded }
import ./examples { amount, capacitor, resistor }
import ./judge { Arrangement }
import ./model { exact, name_of }
import ./part { Dimensions, Part }
import ./shape { Shape }
import ./sketches { Sketch, drawer_for, request_for }
import ./space { Space }
import ./units { Allowance, Amount, BasisPoints, Kind, Microns }

pub fn search(request: Request, cabinet: Cabinet, per_size: Size) -> List<Match> {
  unbounded(effort => search_within(request, cabinet, per_size, edit effort))
}

fn stocked(parts: [(Part, Int)]) -> Cabinet {
  Cabinet.of(parts.map(((part, count)) => Drawer { label: "", part, count }))
}

fn ohms(text: Str, error: BasisPoints = 500, voltage: Int = 1000) -> Request {
  Request { kind: :resistor, amount: amount(text), error: Allowance.even(error), voltage }
}

fn listed(request: Request, cabinet: Cabinet) -> List<Text> {
  search(request, cabinet, 10).map(found => {
    values = found.arrangement.parts().map(part => amount_text(part.kind, part.amount))
    "{found.arrangement.shape.name}: {values.join(", ")}"
  })
}

test "singles come before pairs and triples, and the tighter before the looser" {
  cabinet = stocked([
    (resistor("3k"), 1), (resistor("1k", 100), 3), (resistor("1k5", 200), 2),
    (resistor("2k", 100), 1),
  ])
  expect listed(ohms("3k"), cabinet) == [
    "single: 3 kΩ",
    "series_2: 1 kΩ, 2 kΩ",
    "series_2: 1.5 kΩ, 1.5 kΩ",
    "series_3: 1 kΩ, 1 kΩ, 1 kΩ",
  ]
}

test "a part isn't added to one that passes without it" {
  cabinet = stocked([(resistor("10k", 100), 5), (resistor("1R", 100), 5)])
  expect listed(ohms("10k"), cabinet) == ["single: 10 kΩ"]
  expect listed(ohms("20k"), cabinet) == ["series_2: 10 kΩ, 10 kΩ"]
}

test "two resistors share a load that's too much for one" {
  cabinet = stocked([(resistor("100R"), 1), (resistor("200R"), 2)])
  expect listed(ohms("100R", voltage: 6000), cabinet) == ["parallel_2: 200 Ω, 200 Ω"]
}

test "only as many as are owned are used" {
  request = Request {
    kind: :capacitor,
    amount: amount("300n", :capacitor),
    error: Allowance.even(1000),
    voltage: 5000,
  }

  expect listed(request, stocked([(capacitor("100n"), 2)])).is_empty()
  expect listed(request, stocked([(capacitor("100n"), 2), (capacitor("100n"), 1)])).size == 1
  expect listed(request, stocked([])).is_empty()
}

test "a lopsided error holds on each side, and the order goes by distance even past 100%" {
  // The furthest is the smallest, so that it would come first if the distances were taken as equal.
  tiny = Dimensions { length: 1000, width: 500, height: 500 }
  cabinet = stocked(
    ["990R", "1k", "3k", "10k1"].map(value => (resistor(value, 0), 1))
      + [(Part { ..resistor("10k", 0), size: tiny }, 1)]
  )
  request = Request { ..ohms("1k"), error: Allowance { below: 0, above: 90_000 }, max_parts: 1 }
  expect listed(request, cabinet) == ["single: 1 kΩ", "single: 3 kΩ", "single: 10 kΩ"]
  expect listed(Request { ..request, error: Allowance { below: 100, above: 0 } }, cabinet)
    == ["single: 1 kΩ", "single: 990 Ω"]
}

fn passes(shape: Shape, picks: [Pick], request: Request, cabinet: Cabinet) -> Bool {
  judge(Arrangement { shape, picks }, request, cabinet) is not none
}

// The search has to list the model's matches, once each, by size, then error, then area.
fn expect_as_modeled(request: Request, cabinet: Cabinet) {
  found = search(request, cabinet, 1000).map(it => it.arrangement)
  expect found.map(name_of).sorted() == model.every_match(request, cabinet).map(name_of).sorted()

  ranks = found.map(it => {
    millionths = model.worst_error(it, request).times(exact(1_000_000)).rounded(:half_up)
    (it.picks.size, millionths, it.parts().sum(part => Int(part.size.length) * part.size.width))
  })

  expect ranks == ranks.sorted()
}

test "it finds just what trying everything finds" (kind: Kind, owned: [Sketch; 4], wanted: Sketch) {
  expect_as_modeled(request_for(kind, wanted), Cabinet.of(owned.map(it => drawer_for(kind, it))))
}

// How far each limit is from the tightest that an arrangement can meet.
type Margin = exact | just_short | roomy
data Margins { below: Margin, above: Margin, voltage: Margin, length: Margin, height: Margin }

fn eased(limit: Int, margin: Margin, step: Int = 1) -> Int {
  limit
    + step * match margin {
      :exact => 0
      :just_short => -1
      :roomy => 300
    }
}

// A request that's cut to fit one arrangement, since one that's picked blindly is seldom met.
fn tailored(planted: Arrangement, margins: Margins, cabinet: Cabinet) -> Request? {
  parts = planted.parts()
  kind = parts[0].kind
  nominal = model.value_of(kind, planted.shape, parts.map(part => exact(part.amount)))
  loose = Request {
    kind,
    amount: try Amount.of(nominal.rounded(:half_up)),
    error: Allowance.even(9999),
    voltage: 0,
  }

  (below, above) = model.worst_each_way(planted, loose)
  too_high = Int(100_000_001).partition_point(
    voltage => passes(planted.shape, planted.picks, Request { ..loose, voltage }, cabinet)
  )

  Request {
    ..loose,
    error: Allowance {
      below: eased(below.times(exact(10_000)).rounded(:ceiling), margins.below).clamp(0, 9999),
      above: eased(above.times(exact(10_000)).rounded(:ceiling), margins.above).clamp(0, 90_000),
    },
    voltage: eased(too_high - 1, margins.voltage, step: -1).clamp(0, 100_000_000),
    space: Space {
      length: Microns.of(eased(parts.sum(part => Int(part.size.width)), margins.length)),
      width: parts.map(part => part.size.length).max(),
      height: Microns.of(eased(try parts.map(part => part.size.height).max(), margins.height)),
    },
  }
}

fn expect_modeled_near_the_limits(cabinet: Cabinet, choice: u16, margins: Margins) {
  all = model.every_arrangement(cabinet)
  request = tailored(all[Int(choice) * 37 % all.size], margins, cabinet) else return
  expect_as_modeled(request, cabinet)
  expect_as_modeled(Request { ..request, space: Space {} }, cabinet)
}

test "it agrees with the model when a request only just lets something pass" (
  kind: Kind,
  owned: [Sketch; 4],
  choice: u16,
  margins: Margins,
) {
  expect_modeled_near_the_limits(Cabinet.of(owned.map(it => drawer_for(kind, it))), choice, margins)
}

test "it agrees with the model for parts of any kind, value and rating" (
  owned: [Part; 3],
  choice: u16,
  margins: Margins,
) {
  expect_modeled_near_the_limits(stocked(owned.map(part => (part, 3))), choice, margins)
}

test "a triple is left out whichever of its parts is the spare one" {
  // The 1 Ω is too small to matter in a row, and the 1 MΩ is too large to matter side by side.
  cabinet = stocked(["1R", "1k", "2k", "1M"].map(value => (resistor(value, 100), 1)))
  expect listed(ohms("3k"), cabinet) == ["series_2: 1 kΩ, 2 kΩ"]
  expect listed(ohms("667R"), cabinet) == ["parallel_2: 1 kΩ, 2 kΩ"]
}

test "of two that are equally close, the one that covers less board comes first" {
  (thin, squat) = (
    Dimensions { length: 6000, width: 1000, height: 500 },
    Dimensions { length: 3000, width: 3000, height: 500 },
  )
  cabinet = stocked([squat, thin].map(size => (Part { ..resistor("1k"), size }, 1)))
  expect search(ohms("1k"), cabinet, 10).map(found => found.arrangement.parts()[0].size)
    == [thin, squat]
}

fn worst_error(found: Match, request: Request) -> F64 {
  errors = [found.range.low, found.range.high].map(end => {
    ((end.top.divide_to_float(end.bottom) else 0.0) / 1e4 / F64(request.amount) - 1.0).abs()
  })

  max(errors[0], errors[1])
}

test "a short list is the top of the full one" (kind: Kind, owned: [Sketch; 7], wanted: Sketch) {
  (request, cabinet) =
    (request_for(kind, wanted), Cabinet.of(owned.map(it => drawer_for(kind, it))))
  (short, full) = (search(request, cabinet, 2), search(request, cabinet, 1000))
  for count in 1..=3 {
    group = full.filter(found => found.arrangement.shape.count == count)
    expect short.filter(found => found.arrangement.shape.count == count)
      == group[..min(2, group.size)]
    for at in 1..group.size {
      expect worst_error(group[at - 1], request) <= worst_error(group[at], request) + 1e-6
    }
  }
}

const e24_series = [
  10, 11, 12, 13, 15, 16, 18, 20, 22, 24, 27, 30, 33, 36, 39, 43, 47, 51, 56, 62, 68, 75, 82, 91,
]

test "five hundred drawers, at a voltage that overloads nearly everything" {
  var parts = List<(Part, Int)>()
  for points in [100, 200, 500] {
    for zeros in 2..9 {
      for digits in e24_series {
        parts.push((Part { ..resistor("1R", points), amount: digits * Int(10).pow(zeros) }, 3))
      }
    }
  }

  // At 27 V, 990 Ω takes 736 mW. Only three quarter-watt parts that share it evenly can bear that.
  cabinet = stocked(parts)
  expect listed(ohms("1k", 100, voltage: 27_000), cabinet)[0] == "parallel_3: 3 kΩ, 3 kΩ, 3 kΩ"
  expect listed(ohms("1k", 100, voltage: 28_000), cabinet).is_empty()
}

// This fails if the search takes more than ten million.
fn steps_for(request: Request, cabinet: Cabinet) -> Int fails Exhausted {
  var effort = Effort { left: 10_000_000 }
  _ = search_within(request, cabinet, 10, edit effort)
  10_000_000 - (effort.left else panic("it has a bound"))
}

test "no pair is tried when every part's tolerance is wider than the request" {
  cabinet =
    stocked(List.filled_by(500, at => (Part { ..resistor("1R", 100), amount: 1000 * (at + 1) }, 3)))
  expect unbounded(effort => hunt.propose(ohms("300R", 99), cabinet, 10, edit effort)) == []
  expect steps_for(ohms("300R", 99), cabinet) < 200_000
  expect listed(ohms("300R", 100), cabinet)[0] == "single: 300 Ω"
}

test "a search is whole if it has the steps that it takes, and fails with one fewer" {
  cabinet = stocked(["1k", "1k5", "2k", "3k"].map(value => (resistor(value, 100), 3)))
  (found, steps) = (search(ohms("3k"), cabinet, 10), steps_for(ohms("3k"), cabinet))
  var enough = Effort { left: steps }, short = Effort { left: steps - 1 }
  expect found.size > 2 and search_within(ohms("3k"), cabinet, 10, edit enough) == found
  expect search_within(ohms("3k"), cabinet, 10, edit short) fails Exhausted {}
}

test "parts that fit together are found, though each is longer or wider than another" {
  (thin, squat, large) = (
    Dimensions { length: 500, width: 3000, height: 500 },
    Dimensions { length: 1500, width: 1000, height: 500 },
    Dimensions { length: 3000, width: 1400, height: 500 },
  )
  cabinet = stocked([thin, squat, large].map(size => (Part { ..resistor("1k", 100), size }, 3)))
  gap = Space { length: each(1500, 3000, 3500), width: each(1000, 1500, 1900, 3000) }
  expect_as_modeled(Request { ..ohms(each("2k", "3k")), space: gap }, cabinet)
}

type Width = Int where 800 <= it <= 1599
type Figures = Int where 100 <= it <= 999

// The limit is a tenth of what it takes just to go through every two of the drawers once.
fn expect_few_steps(request: Request, cabinet: Cabinet) {
  expect steps_for(request, cabinet) < 2 * cabinet.drawers.size * cabinet.drawers.size
}

test "no time goes on more parts than the gap holds" (figures: Figures, width: Width) {
  gap = Space { length: 2000, width }
  expect_few_steps(Request { ..ohms("{figures}0R", 2000), space: gap }, examples.kits([
    :chip_0603, :chip_0805,
  ]))
}

test "no time goes on a value that would overload any three of the parts" (figures: Figures) {
  // Even 1.2 kΩ takes 480 mW at 24 V, and three 0805s bear 375 mW.
  expect_few_steps(
    ohms("{figures}R", 2000, voltage: 24_000),
    examples.kits([:chip_0402, :chip_0805]),
  )
}

// The estimates are likeliest to lose a match when one of its parts is right at its rating.
test "a match is still found at the highest voltage that it can bear" (
  owned: [Sketch; 5],
  wanted: Sketch,
) {
  cabinet = Cabinet.of(owned.map(it => drawer_for(:resistor, it)))
  request = Request { ..request_for(:resistor, wanted), voltage: 0, space: Space {}, max_parts: 3 }
  for found in search(request, cabinet, 3) {
    Arrangement { shape, picks } = found.arrangement
    too_high = Int(200_000)
      .partition_point(voltage => passes(shape, picks, Request { ..request, voltage }, cabinet))
    at_the_edge = search(Request { ..request, voltage: too_high - 1 }, cabinet, 1000)
    expect at_the_edge.any(other => other.arrangement == found.arrangement)
  }
}
