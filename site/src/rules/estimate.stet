// Quick sums in floats, which spare the judge from looking at millions of hopeless arrangements.
// They lean toward letting one through, since the judge has the last word.
import ./cabinet { Pick }
import ./part { Part }
import ./shape { Shape, Wiring }
import ./units { Kind, Millivolts, whole }

// This is far more than rounding can add up to.
pub const slack = 1e-9

// A drawer's part, with its value and the ends of its tolerance as floats.
pub data Stock { pick: Pick, value: F64, low: F64, high: F64 }

pub fn Stock.new(id: Int, part: Part) -> Stock {
  value = F64(part.amount)
  Stock {
    pick: Pick { id, part },
    value,
    low: value * (1.0 - share_of(part.tolerance.below)),
    high: value * (1.0 + share_of(part.tolerance.above)),
  }
}

pub fn share_of(points: Int) -> F64 { F64(points) / F64(whole) }

pub fn join(kind: Kind, wiring: Wiring, x: F64, y: F64) -> F64 {
  if wiring.adds(kind) { x + y } else { x * y / (x + y) }
}

// The value of a shape. Those with fewer than three parts ignore the values that they don't need.
pub fn combine(kind: Kind, shape: Shape, a: F64, b: F64, c: F64) -> F64 {
  match shape.count {
    1 => a
    2 => join(kind, shape.outer, a, b)
    else => join(kind, shape.outer, a, join(kind, shape.inner, b, c))
  }
}

// Whether the part at a position is sure to be overloaded.
pub fn is_overloaded(shape: Shape, stock: [Stock], at: Size, voltage: Millivolts) -> Bool {
  (own, part) = (stock[at], stock[at].pick.part)
  max_power = part.max_power else return voltage > part.max_voltage
  [own.low, own.high].any(value => {
    millivolts = F64(voltage) * voltage_share(shape, stock, at, value)
    microwatts = millivolts * millivolts * 1000.0 / value
    max(millivolts / F64(part.max_voltage), microwatts / F64(max_power)) > 1.0 + slack
  })
}

fn voltage_share(shape: Shape, stock: [Stock], at: Size, value: F64) -> F64 {
  (own, in_a_row) = match (shape, at) {
    (:series_2, _) => (value, stock[1 - at].low)
    (:series_3, _) => (value, stock[(at + 1) % 3].low + stock[(at + 2) % 3].low)
    (:beside_a_row, 1 | 2) => (value, stock[3 - at].low)
    (:before_a_pair, 0) => (value, join(:resistor, :parallel, stock[1].low, stock[2].low))
    (:before_a_pair, _) => (join(:resistor, :parallel, value, stock[3 - at].high), stock[0].low)
    else => (value, 0.0)
  }

  own / (own + in_a_row)
}
