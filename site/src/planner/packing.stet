// Finds a packing of whole items that's worth enough, or shows that there's none. It packs an item
// or else rules it out, and gives up on a branch once even split items would fall short there.
import ../rules/effort { Effort, Exhausted }
import ./simplex { Basic, Item, Relaxed, Use, relax }

// Worths and amounts are whole numbers, and this is far more than rounding can move them.
const margin = 1e-3

// How many times cuts are added before the first branch, and how many at a time.
const cutting_rounds = 15
const cuts_a_round = 2

// Returns the tags of the items that were packed.
pub fn pack(items: [Item], room: [Int], target: Int, edit effort: Effort) -> List<Int>?
    fails Exhausted {
  branch(items, room, target, cutting_rounds, edit effort)
}

fn branch(offered: [Item], free: [Int], target: Int, rounds: Int, edit effort: Effort) -> List<Int>?
    fails Exhausted {
  if target <= 0 { return [] }

  var items = offered.filter(item => fits(item, free)), room: List<Int> = free, rounds_left = rounds
  loop {
    effort.spend(60 * items.size)
    relaxed = relax(items, room, edit effort)
    spare = relaxed.worth_of(room) - F64(target) + margin
    if spare < 0.0 { return none }
    if rounded_down(relaxed, items, room, target) is some(tags) { return tags }

    split = relaxed.basis.filter(basic => basic.item is not none and fraction_of(basic) > margin)
    likeliest = copy items[split.max_by(fraction_of)?.item else fail Exhausted {}]

    // An item is no use if packing it once would lose more than there is to spare.
    items.retain(item => -relaxed.gain(item) <= spare)
    if rounds_left > 0 {
      rounds_left -= 1
      for basic in split.sorted_by(it => (fraction_of(it) - 0.5).abs())[..min(
        split.size, cuts_a_round,
      )] {
        effort.spend(20 * items.size)
        add_cut(edit items, edit room, basic.weights)
      }

      continue
    }

    if branch(items, less(room, likeliest), target - likeliest.worth, 0, edit effort)
        is some(tags) {
      return tags + [likeliest.tag]
    }

    items.retain(item => item.tag != likeliest.tag)
  }
}

fn fits(item: Item, room: [Int]) -> Bool { item.uses.all(use => use.amount <= room[use.row]) }

fn less(room: [Int], item: Item) -> List<Int> {
  var left: List<Int> = room
  for use in item.uses { left[use.row] -= use.amount }
  left
}

fn fraction_of(basic: Basic) -> F64 { basic.amount - (basic.amount + margin).floor() }

// The whole items of a split packing, if they're worth enough by themselves.
fn rounded_down(relaxed: Relaxed, items: [Item], room: [Int], target: Int) -> List<Int>? {
  var tags = List<Int>(), left: List<Int> = room, worth = 0
  for basic in relaxed.basis {
    item = items[basic.item else continue]
    var amount = basic.amount + margin
    while amount >= 1.0 and fits(item, left) {
      tags.push(item.tag)
      left = less(left, item)
      worth += item.worth
      amount -= 1.0
    }
  }

  if worth >= target { tags } else { none }
}

// Every number up to 16 divides this.
const denominator = 720_720

// Adds a Gomory cut, which is a row such as "three parts make only one pair". It's a sum of
// fractions of the other rows, rounded down. That's worked out in whole numbers, so it rules out no
// real packing whatever the weights are, and these ones rule out the split packing that gave them.
fn add_cut(edit items: List<Item>, edit room: List<Int>, weights: [F64]) {
  shares = weights.map(weight => {
    ((weight - weight.floor()) * F64(denominator) - margin).ceil().to_int_clamped(0, denominator)
      % denominator
  })

  for edit item in items {
    amount = item.uses.sum(use => (shares.get(use.row) else 0) * use.amount) / denominator
    if amount > 0 { item.uses.push(Use { row: room.size, amount }) }
  }

  var total = 0
  for row, share in shares { total += share * room[row] }
  room.push(total / denominator)
}
