import random
import ../inventory/sample
import ../notation/quantities
import ../rules/cabinet { Drawer }
import ../rules/part { Part }
import ../rules/units { Allowance }
import ../rules/examples { amount }
import ../rules/model
import ../rules/search { search }
import ../rules/sketches { Sketch, drawer_for, request_for }

import ./allot { Option }

const plenty = 1_000_000_000

pub fn wanting(kind: Kind, value: Str, error: Str, count: Int = 1) -> List<Request> {
  allowed = quantities.read_error(error) else panic("a test's error should read")
  List.filled(count, Request { kind, amount: amount(value, kind), error: allowed, voltage: 5000 })
}

// A plan's empty places, its parts, and where each place's arrangement comes in the search's order.
// Smaller is better.
type Score = (Int, Int, List<Int>)

const empty = 9999

// Tries everything that the search lists, in every place.
fn best_score(listed: [List<Arrangement>], cabinet: Cabinet) -> Score {
  offered = listed.first() else return (0, 0, [])
  skipped = best_score(listed[1..], cabinet)
  var best: Score = (skipped.0 + 1, skipped.1, [empty] + skipped.2)
  for at, arrangement in offered {
    var left = copy cabinet
    if not left.take_out(arrangement.picks) { continue }
    rest = best_score(listed[1..], left)
    score: Score = (rest.0, rest.1 + arrangement.picks.size, [at] + rest.2)
    if score < best { best = score }
  }

  best
}

type Line = Int where 0 <= it <= 2

test "it drafts just what trying every plan does" (
  owned: [Sketch; 5],
  wanted: [Sketch; 3],
  lines: [Line; 5],
  odd_one: Kind,
) {
  cabinet = Cabinet.of(
    List.filled_by(5, at => drawer_for(if at == 0 { odd_one } else { :capacitor }, owned[at]))
  )
  places = lines.map(at => request_for(if at == 0 { odd_one } else { :capacitor }, wanted[at]))
  listed = places.map(request => search(request, cabinet, 1000).map(it => it.arrangement))
  order = best_score(listed, cabinet).2

  draft = attempt(places, cabinet, plenty)
  expect draft.is_settled
  for at, request in places {
    expect chosen_for(places, draft)[at] == listed[at].get(order[at])
    expect draft.hopeless.has(request) == model.every_match(request, cabinet).is_empty()
  }
}

fn labels_for(places: [Request], draft: Draft) -> List<Text> {
  chosen_for(places, draft).map(chosen => {
    picks = chosen?.picks else []
    picks.filter_map(pick => sample.stocked.drawers.get(pick.id)?.label).join(" ")
  })
}

test "it goes past a shortlist's ten if it has to" {
  // Each drawer has one part, and the 39 closest are all that the later places could use.
  parts = List.filled_by(200, at => Part { ..examples.resistor("1k", 0), amount: 1_000_000 + at })
  cabinet = Cabinet.of(parts.map(part => Drawer { label: "", part, count: 1 }))
  [loose] = wanting(:resistor, "1k", "1")[..] else panic("it's one place")
  exact = List.filled_by(39, at => {
    Request { ..loose, amount: 1_000_000 + at, error: Allowance.even(0), max_parts: 1 }
  })

  draft = attempt([loose] + exact, cabinet, plenty)
  expect draft.is_settled and draft.chosen.all((_, chosen) => chosen.size == 1)
  expect draft.chosen.get(loose)?.first()?.parts() == [parts[39]]
}

test "4k7 leaves a 6.8 kΩ for the place that can use nothing else" {
  places = wanting(:resistor, each("4k7", "472"), "2", 3)
    + wanting(:resistor, "6k8", "1").map(it => Request { ..it, max_parts: 1 })
  expect labels_for(places, attempt(places, sample.stocked, plenty))
    == ["C5 D1", "B4 B5 B6", "B4 B5 B6", "C5"]
}

// Lines of a few places each, whose values are close enough to compete for the same parts.
pub fn crowded_list(seed: Int, kind: Kind, size: Int) -> List<Request> {
  var rng = random.new(seed), places = List<Request>()
  while places.size < size {
    (ending, error) = match kind {
      :resistor => ("00R", ["1.5", "2", "3", "+10/-0"][rng.below(4)])
      :capacitor => (["00n", "u"][rng.below(2)], ["25", "+80/-20", "+200/-20", "40"][rng.below(4)])
    }

    count = min(1 + rng.below(5), size - places.size)
    places.extend(wanting(kind, "{10 + rng.below(90)}{ending}", error, count))
  }

  places
}

// The sample, with no more than so many parts in a drawer.
pub fn thinned(most: Int) -> Cabinet {
  Cabinet.of(sample.stocked.drawers.values().map(it => Drawer { ..it, count: min(it.count, most) }))
}

fn chosen_for(places: [Request], draft: Draft) -> List<Arrangement?> {
  List.filled_by(places.size, at => {
    draft.chosen.get(places[at])?.get(places[..at].count(it => it == places[at]))
  })
}

test "fetching as it goes gives what knowing every arrangement does" (seed: u16, kind: Kind) {
  set_time_limit(120s)
  (places, cabinet) = (crowded_list(seed, kind, 10), thinned(2))
  listed = places.map(request => unbounded(it => hunt.propose(request, cabinet, 100_000, edit it)))

  // Here each place is a group of its own, and nothing is left out of its options.
  puzzle = Puzzle {
    options: listed.map(all => all.map(it => Option {
      parts: it.picks.size,
      drawers: it.picks.map(pick => pick.id),
    })),
    places: List.filled_by(places.size, at => at),
    stock: Map.of(cabinet.drawers.keys(), id => (id, Int(cabinet.drawers.get(id)?.count else 0))),
  }

  var so_far = List<Choice>(), effort = Effort { left: plenty }
  var expected = List.filled<Arrangement?>(places.size, none)
  for choice in allot(puzzle, edit so_far, edit effort) {
    expected[choice.group] = listed[choice.group][choice.option]
  }

  expect chosen_for(places, attempt(places, cabinet, plenty)) == expected
}

fn filled_by_first_cards(places: [Request], cabinet: Cabinet) -> Int {
  var left = copy cabinet, filled = 0
  for request in places {
    card = search(request, left, 1).first() else continue
    expect left.take_out(card.arrangement.picks)
    filled += 1
  }

  filled
}

test "wherever it's cut short, it does as well as first cards and wastes no leftovers" (seed: u16) {
  set_time_limit(120s)
  cabinet = thinned(2)
  places = crowded_list(seed, :capacitor, 9) + crowded_list(seed, :resistor, 7)
  in_turn = filled_by_first_cards(places, cabinet)
  for steps in [0, 300_000, 1_000_000, 3_000_000] {
    draft = complete(places, cabinet, steps)
    chosen = chosen_for(places, draft)
    expect chosen.count(it => it is not none) >= in_turn and (steps > 0 or not draft.is_settled)

    var left = copy cabinet
    for at, request in places {
      arrangement = chosen[at] else continue
      expect model.passes(arrangement, request, cabinet) and left.take_out(arrangement.picks)
    }

    for at, request in places {
      if chosen[at] is not none { continue }
      expect search(request, left, 1).is_empty()
      expect draft.hopeless.has(request) == search(request, cabinet, 1).is_empty()
    }
  }
}

test "a place with no rival gets its first card and a settled plan, wherever it's cut short" (
  owned: [Sketch; 5],
  wanted: [Sketch; 3],
  steps: u16,
) {
  cabinet = Cabinet.of(owned.map(it => drawer_for(:resistor, it)))
  requests = wanted.map(it => request_for(:resistor, it))
  places = requests[..1] + requests[1..].filter(it => search(it, cabinet, 1).is_empty())
  draft = complete(places, cabinet, steps)
  expect draft.is_settled
  expect chosen_for(places, draft) == places.map(it => search(it, cabinet, 1).first()?.arrangement)
}

pub fn recapping() -> List<Request> {
  lines = [
    ("33u", 1), ("100u", 3), ("10u", 4), ("4u7", 1), ("68u", 1), ("470n", 2), ("22u", 1),
    ("47u", 2), ("680u", 1),
  ]
  lines.flat_map(((value, count)) => wanting(:capacitor, value, "+80/-20", count))
}

test "recapping fills 14 places, where first cards would fill 13" {
  expect filled_by_first_cards(recapping(), sample.stocked) == 13
  expect complete(recapping(), sample.stocked, 0).filled() == 13
  expect complete(recapping(), sample.stocked, plenty).filled() == 14
}
