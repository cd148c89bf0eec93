// Quick sums in floats, which spare the judge from looking at millions of hopeless arrangements.
// They lean toward letting one through, since the judge has the last word.
import ./cabinet { Pick }
import ./part { Part }
import ./shape { Shape, Wiring }
import ./units { Kind, Millivolts, whole }

// This is far more than rounding can add up to.
pub const slack = 1e-9

// A drawer's part, with its value and the ends of its tolerance as floats.
pub data Stock { pick: Pick, value: F64, low: F64, high: F64 }

pub fn Stock.new(id: Int, part: Part) -> Stock {
  value = F64(part.amount)
  Stock {
    pick: Pick { id, part },
    value,
    low: value * (1.0 - share_of(part.tolerance.below)),
    high: value * (1.0 + share_of(part.tolerance.above)),
  }
}

pub fn share_of(points: Int) -> F64 { F64(points) / F64(whole) }

pub fn join(kind: Kind, wiring: Wiring, x: F64, y: F64) -> F64 {
  if wiring.adds(kind) { x + y } else { x * y / (x + y) }
}

// The value of a shape. Those with fewer than three parts ignore the values that they don't need.
pub fn combine(kind: Kind, shape: Shape, a: F64, b: F64, c: F64) -> F64 {
  match shape.count {
    1 => a
    2 => join(kind, shape.outer, a, b)
    else => join(kind, shape.outer, a, join(kind, shape.inner, b, c))
  }
}

// Below this value, the voltage makes more heat than any `count` of these resistors can bear
// between them, however they're wired. It's 0 for capacitors.
pub fn least_bearable(pool: [Stock], count: Int, voltage: Millivolts) -> F64 {
  most = pool.filter_map(it => it.pick.part.max_power).max() else return 0.0
  1000.0 * F64(voltage) * F64(voltage) / (F64(count * most) * (1.0 + slack))
}

// Whether any of the resistors is sure to be overloaded. Like `combine`, it ignores those that the
// shape doesn't need.
pub fn is_overloaded(shape: Shape, a: Stock, b: Stock, c: Stock, voltage: Millivolts) -> Bool {
  if shape.count == 1 { return overloads(a, voltage) }

  rest = if shape.count == 2 { b.low } else { join(:resistor, shape.inner, b.low, c.low) }
  overloads(a, voltage, in_a_row: if shape.outer == :series { rest } else { 0.0 })
    or is_rest_overloaded(shape, a.low, b, c, voltage)
}

// The same for the parts after the first, which bear less as the first one's value rises.
pub fn is_rest_overloaded(
  shape: Shape,
  first: F64,
  b: Stock,
  c: Stock,
  voltage: Millivolts,
) -> Bool {
  in_a_row = if shape.outer == :series { first } else { 0.0 }
  if shape.count == 2 { return overloads(b, voltage, in_a_row: in_a_row) }

  match shape.inner {
    :series => overloads(b, voltage, in_a_row: in_a_row + c.low)
      or overloads(c, voltage, in_a_row: in_a_row + b.low)
    :parallel => overloads(b, voltage, in_a_row: in_a_row, shunt: 1.0 / c.high)
      or overloads(c, voltage, in_a_row: in_a_row, shunt: 1.0 / b.high)
  }
}

// `in_a_row` is the resistance in a row with the part, and `shunt` is the conductance beside it.
fn overloads(stock: Stock, voltage: Millivolts, in_a_row: F64 = 0.0, shunt: F64 = 0.0) -> Bool {
  part = stock.pick.part
  max_power = part.max_power else return false
  at_low = F64(voltage) / (1.0 + in_a_row * (1.0 / stock.low + shunt))
  at_high = F64(voltage) / (1.0 + in_a_row * (1.0 / stock.high + shunt))
  microwatts = 1000.0 * max(at_low * at_low / stock.low, at_high * at_high / stock.high)
  at_high > F64(part.max_voltage) * (1.0 + slack) or microwatts > F64(max_power) * (1.0 + slack)
}
