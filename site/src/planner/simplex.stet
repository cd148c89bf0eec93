// The best packing if items could be split, by the simplex method. No real packing is worth more.
import ../rules/effort { Effort, Exhausted }

// An item takes up some of the room in a few rows, and can be packed any number of times.
pub data Item { tag: Int, worth: Int, uses: List<Use> }
pub data Use { row: Int, amount: Int }

// There's one of these for each row. `item` is a position in the items, or none for room that's
// left over. Adding up the rows by their `weights` gives `amount`.
pub data Basic { item: Int?, amount: F64, weights: List<F64> }

// `prices` is what a unit of each row's room is worth. No item is worth more than its cost at
// those.
pub data Relaxed { basis: List<Basic>, prices: List<F64> }

// Anything less than this is rounding.
const tiny = 1e-7

// How many items are compared before the best of them is brought in.
const batch = 100

pub fn relax(items: [Item], room: [Int], edit effort: Effort) -> Relaxed fails Exhausted {
  effort.spend(room.size * room.size)
  var relaxed = Relaxed {
    basis: List.filled_by(room.size, row => Basic {
      item: none,
      // Each row gets a different trace of extra room, since ties can send the method in circles.
      amount: F64(room[row]) + tiny * (1.0 + F64(row * 37 % 101) / 101.0),
      weights: List.filled_by(room.size, other => if other == row { 1.0 } else { 0.0 }),
    }),
    prices: List.filled(room.size, 0.0),
  }

  var next = 0
  loop {
    if relaxed.prices.find_where(price => price < -tiny) is some(row) {
      relaxed.bring_in(none, Item { tag: 0, worth: 0, uses: [Use { row, amount: 1 }] }, edit effort)
      continue
    }

    var best: Int? = none, most = tiny, seen = 0
    while seen < items.size and (seen < batch or best is none) {
      gain = relaxed.gain(items[next])
      if gain > most { (best, most) = (next, gain) }
      next = if next + 1 == items.size { 0 } else { next + 1 }
      seen += 1
    }

    effort.spend(seen * 8)
    at = best else return relaxed
    relaxed.bring_in(at, items[at], edit effort)
  }
}

// How much more an item is worth than the room that it takes.
pub fn Relaxed.gain(self, item: Item) -> F64 { F64(item.worth) - weigh(item, @prices) }

pub fn Relaxed.worth_of(self, room: [Int]) -> F64 {
  var total = 0.0
  for row, price in @prices { total += price * F64(room[row]) }
  total
}

fn weigh(item: Item, weights: [F64]) -> F64 {
  var total = 0.0
  for use in item.uses { total += weights[use.row] * F64(use.amount) }
  total
}

// Packs as much of the item as there's room for, in place of whatever runs out first.
fn Relaxed.bring_in(edit self, position: Int?, item: Item, edit effort: Effort) fails Exhausted {
  rates = @basis.map(basic => weigh(item, basic.weights))
  var first_out: Int? = none, amount = 0.0
  for row, rate in rates {
    if rate > tiny and (first_out is none or @basis[row].amount < amount * rate) {
      (first_out, amount) = (row, @basis[row].amount / rate)
    }
  }

  // Every item uses some room, so only rounding that has got out of hand could leave no limit.
  out = first_out else fail Exhausted {}
  weights = @basis[out].weights.map(weight => weight / rates[out])
  gain = @gain(item)
  for row, weight in weights { @prices[row] += gain * weight }

  var changed = 0
  for row, edit basic in @basis {
    rate = rates[row]
    if rate.abs() < 1e-12 { continue }
    basic.amount -= rate * amount
    for other, weight in weights { basic.weights[other] -= rate * weight }
    changed += 1
  }

  @basis[out] = Basic { item: position, amount, weights }
  effort.spend(rates.size * (changed + 2 * item.uses.size + 10))
}
