import random

fn option(drawers: [Int]) -> Option { Option { parts: drawers.size, drawers } }

fn allotted(puzzle: Puzzle) -> List<Choice> {
  var best = List<Choice>(), effort = Effort { left: 100_000_000 }
  allot(puzzle, edit best, edit effort)
}

test "an early place gives way if that fills a later one" {
  options: List<List<Option>> = [[option([1]), option([2, 3])], [option([1])]]
  stock = Map.of([1, 2, 3], id => (id, 1))
  expect allotted(Puzzle { options, places: [0, 1], stock })
    == [Choice { group: 0, option: 1 }, Choice { group: 1, option: 0 }]
}

test "if only one place can be filled, it's the one that needs fewer parts, or else the first" {
  options: List<List<Option>> = [[option([1, 2])], [option([1])], [option([1])]]
  stock = Map.of([1, 2], id => (id, 1))
  expect allotted(Puzzle { options, places: [0, 2, 1], stock }) == [Choice { group: 2, option: 0 }]
}

// A plan's empty places, its parts, and each place's option, with 99 for none. Smaller is better.
type Score = (Int, Int, List<Int>)

// Tries every option in every place.
fn best_score(options: [List<Option>], places: [Int], stock: [Int]) -> Score {
  group = places.first() else return (0, 0, [])
  skipped = best_score(options, places[1..], stock)
  var best: Score = (skipped.0 + 1, skipped.1, [99] + skipped.2)
  for at, offered in options[group] {
    left = List.filled_by(stock.size, id => stock[id] - offered.drawers.count(it => it == id))
    if left.any(count => count < 0) { continue }
    rest = best_score(options, places[1..], left)
    score: Score = (rest.0, rest.1 + offered.parts, [at] + rest.2)
    if score < best { best = score }
  }

  best
}

test "it chooses just what trying everything does" (seed: u32) {
  var rng = random.new(seed)
  stock = List.filled_by(5, _ => Int(rng.below(5)))
  options = List.filled_by(4, _ => {
    List
      .filled_by(
        rng.below(6),
        _ => option(List.filled_by(1 + rng.below(3), _ => Int(rng.below(5)))),
      )
      .sorted_by(it => it.parts)
  })

  places = List.filled_by(rng.below(7), _ => Int(rng.below(4)))
  var expected = List<Choice>()
  for place, at in best_score(options, places, stock).2 {
    if at != 99 { expected.push(Choice { group: places[place], option: at }) }
  }

  puzzle = Puzzle { options, places, stock: Map.of([0, 1, 2, 3, 4], id => (id, stock[id])) }
  expect allotted(puzzle) == expected
}
