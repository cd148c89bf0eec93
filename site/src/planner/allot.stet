// Gives each place one of its options, or none, by the plan's three rules: the most places, then
// the fewest parts, then the earliest option for each place in turn.
import ../rules/effort { Effort, Exhausted }
import ./packing { pack }
import ./simplex { Item, Use }

// `drawers` has an id for each part that it takes from the stock.
pub data Option { parts: Int, drawers: List<Int> }

// Places that ask for the same thing are a group, and share a list of options. Each list is in
// order, and `places` has each place's group.
pub data Puzzle { options: List<List<Option>>, places: List<Int>, stock: Map<Int, Int> }

// A group, and a position in its options.
pub data Choice { group: Int, option: Int }

// Filling a place is worth more than all of the parts that a plan can use.
const place_worth = 1000

// Returns the choices in the order of their places. `best` always holds the best ones so far, for
// when the effort runs out.
pub fn allot(puzzle: Puzzle, edit best: List<Choice>, edit effort: Effort) -> List<Choice>
    fails Exhausted {
  var rest = Rest {
    options: puzzle.options,
    stock: puzzle.stock,
    open: List.filled_by(puzzle.options.size, group => puzzle.places.count(it => it == group)),
    from: List.filled(puzzle.options.size, 0),
  }

  best = []
  rest.fill_most(edit best, edit effort)
  while rest.find(best.size, rest.parts_in(best) - 1, none, edit effort) is some(fewer) {
    best = fewer
  }

  var settled = List<Choice>(), later = copy best
  for group in puzzle.places {
    rest.move_up(group, edit later, edit effort)
    rest.open[group] -= 1
    choice = Choice { group, option: rest.from[group] }
    _ = later.remove(later.find(choice) else continue)
    settled.push(choice)
    for id in puzzle.options[group][choice.option].drawers { rest.stock.get_or_insert(id, 0) -= 1 }
  }

  settled
}

// What's still to be decided: how many places each group has `open`, and what they may have. A
// group's options before `from` have been ruled out.
type Rest {
  options: read List<List<Option>>,
  stock: Map<Int, Int>,
  open: List<Int>,
  from: List<Int>,
}

fn Rest.option_for(self, choice: Choice) -> read Option { @options[choice.group][choice.option] }

fn Rest.parts_in(self, choices: [Choice]) -> Int {
  choices.sum(choice => @option_for(choice).parts)
}

// Most lists can be filled to the last place, so that's tried first, and then it bisects.
fn Rest.fill_most(self, edit best: List<Choice>, edit effort: Effort) fails Exhausted {
  var too_many = @open.sum() + 1, goal = @open.sum()
  while best.size + 1 < too_many {
    if @find(goal, 3 * goal, none, edit effort) is some(found) {
      best = found
    } else {
      too_many = goal
    }

    goal = (best.size + too_many) / 2
  }
}

// Gives a group's next place the earliest option that still allows choices as good as `later`.
// That's left in `from`, and is past the last option if the place has to be empty.
fn Rest.move_up(edit self, group: Int, edit later: List<Choice>, edit effort: Effort)
    fails Exhausted {
  var halves = false
  loop {
    held =
      later.filter(it => it.group == group).map(it => it.option).min() else @options[group].size
    while @from[group] < held and not @has_parts_for(@options[group][@from[group]]) {
      @from[group] += 1
    }

    if @from[group] == held { return }

    // There's usually no earlier one at all, so every other try asks for just that.
    before = if halves { (@from[group] + held + 1) / 2 } else { held }
    bound = Choice { group, option: before }
    if @find(later.size, @parts_in(later), bound, edit effort) is some(found) {
      later = found
    } else {
      @from[group] = before
    }

    halves = not halves
  }
}

fn Rest.has_parts_for(self, option: Option) -> Bool {
  option.drawers.all(id => option.drawers.count(it => it == id) <= (@stock.get(id) else 0))
}

// Looks for choices that fill just so many places, with at most so many parts. If there's a
// `bound`, one of them has to be an earlier option of its group.
fn Rest.find(self, filled: Int, parts: Int, bound: Choice?, edit effort: Effort) -> List<Choice>?
    fails Exhausted {
  if parts < filled { return none }

  // The rows are the groups, then the count of places, then the bound's one place, then drawers.
  (all_row, bound_row) = (@open.size, @open.size + 1)
  var room = @open + [filled, 1], drawer_rows = Map<Int, Int>()
  var choices = List<Choice>(), items = List<Item>()
  for group, options in @options {
    if @open[group] == 0 { continue }
    effort.spend(200 * options.size)
    for at in @from[group]..options.size {
      var uses: List<Use> = [Use { row: group, amount: 1 }, Use { row: all_row, amount: 1 }]
      for id in Set.of(options[at].drawers) {
        // A drawer that can't run out needs no row.
        count = @stock.get(id) else 0
        if count >= parts { continue }
        row = drawer_rows.get_or_insert(id, room.size)
        if row == room.size { room.push(count) }
        uses.push(Use { row, amount: options[at].drawers.count(it => it == id) })
      }

      worth = place_worth - options[at].parts
      items.push(Item { tag: choices.size, worth, uses })
      choices.push(Choice { group, option: at })

      // The bound's place is worth double, so that the target can't be reached without it.
      if bound is some(it) and group == it.group and at < it.option {
        uses.push(Use { row: bound_row, amount: 1 })
        items.push(Item { tag: choices.size, worth: worth + place_worth, uses })
        choices.push(Choice { group, option: at })
      }
    }
  }

  target = (filled + Int(bound is not none)) * place_worth - parts
  (try pack(items, room, target, edit effort)).map(tag => choices[tag])
}
