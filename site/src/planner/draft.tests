import random
import ../inventory/sample
import ../notation/quantities
import ../rules/cabinet { Drawer }
import ../rules/part { Part }
import ../rules/units { Allowance }
import ../rules/examples { amount }
import ../rules/model
import ../rules/search { search }
import ../rules/sketches { Sketch, drawer_for, request_for }

const plenty = 1_000_000_000

pub fn wanting(kind: Kind, value: Str, error: Str, count: Int = 1) -> List<Request> {
  allowed = quantities.read_error(error) else panic("a test's error should read")
  List.filled(count, Request { kind, amount: amount(value, kind), error: allowed, voltage: 5000 })
}

// A plan's empty places, its parts, and where each place's arrangement comes in the search's order.
// Smaller is better.
type Score = (Int, Int, List<Int>)

const empty = 9999

// Tries everything that the search lists, in every place.
fn best_score(listed: [List<Arrangement>], cabinet: Cabinet) -> Score {
  offered = listed.first() else return (0, 0, [])
  skipped = best_score(listed[1..], cabinet)
  var best: Score = (skipped.0 + 1, skipped.1, [empty] + skipped.2)
  for at, arrangement in offered {
    var left = copy cabinet
    if not left.take_out(arrangement.picks) { continue }
    rest = best_score(listed[1..], left)
    score: Score = (rest.0, rest.1 + arrangement.picks.size, [at] + rest.2)
    if score < best { best = score }
  }

  best
}

type Line = Int where 0 <= it <= 2

test "it drafts just what trying every plan does" (
  owned: [Sketch; 5],
  wanted: [Sketch; 3],
  lines: [Line; 5],
  odd_one: Kind,
) {
  cabinet = Cabinet.of(
    List.filled_by(5, at => drawer_for(if at == 0 { odd_one } else { :capacitor }, owned[at]))
  )
  places = lines.map(at => request_for(if at == 0 { odd_one } else { :capacitor }, wanted[at]))
  listed = places.map(request => search(request, cabinet, 1000).map(it => it.arrangement))
  order = best_score(listed, cabinet).2

  draft = attempt(places, cabinet, plenty)
  expect draft.is_settled
  for at, request in places {
    earlier = places[..at].count(it => it == request)
    expect draft.chosen.get(request)?.get(earlier) == listed[at].get(order[at])
    expect draft.hopeless.has(request) == model.every_match(request, cabinet).is_empty()
  }
}

fn labels_for(places: [Request], draft: Draft) -> List<Text> {
  List.filled_by(places.size, at => {
    earlier = places[..at].count(it => it == places[at])
    picks = draft.chosen.get(places[at])?.get(earlier)?.picks else []
    picks.filter_map(pick => sample.stocked.drawers.get(pick.id)?.label).join(" ")
  })
}

test "it goes past a shortlist's ten if it has to" {
  // Each drawer has one part, and the 39 closest are all that the later places could use.
  parts = List.filled_by(200, at => Part { ..examples.resistor("1k", 0), amount: 1_000_000 + at })
  cabinet = Cabinet.of(parts.map(part => Drawer { label: "", part, count: 1 }))
  [loose] = wanting(:resistor, "1k", "1")[..] else panic("it's one place")
  exact = List.filled_by(39, at => {
    Request { ..loose, amount: 1_000_000 + at, error: Allowance.even(0), max_parts: 1 }
  })

  draft = attempt([loose] + exact, cabinet, plenty)
  expect draft.is_settled and draft.chosen.all((_, chosen) => chosen.size == 1)
  expect draft.chosen.get(loose)?.first()?.parts() == [parts[39]]
}

test "4k7 leaves a 6.8 kΩ for the place that can use nothing else" {
  places = wanting(:resistor, each("4k7", "472"), "2", 3)
    + wanting(:resistor, "6k8", "1").map(it => Request { ..it, max_parts: 1 })
  expect labels_for(places, attempt(places, sample.stocked, plenty))
    == ["C5 D1", "B4 B5 B6", "B4 B5 B6", "C5"]
}
