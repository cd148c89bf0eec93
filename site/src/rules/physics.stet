// What real parts do, as a textbook has it. Nothing here runs: the claims about the search are
// written in these terms. A real part's value is any fraction, counted in ten-thousandths of an
// Amount's unit.
import ./part { Part }
import ./shape { Shape, Wiring }
import ./units { Kind, whole }

pub const steps_per_ohm = 1000 * whole

pub spec data Ratio { top: Int, bottom: Int }

pub spec fn ratio(number: Int) -> Ratio { Ratio { top: number, bottom: 1 } }

pub spec fn is_positive(x: Ratio) -> Bool { x.top > 0 and x.bottom > 0 }

pub spec fn at_most(x: Ratio, y: Ratio) -> Bool { x.top * y.bottom <= y.top * x.bottom }

pub spec fn is_same(x: Ratio, y: Ratio) -> Bool { x.top * y.bottom == y.top * x.bottom }

pub spec fn plus(x: Ratio, y: Ratio) -> Ratio {
  Ratio { top: x.top * y.bottom + y.top * x.bottom, bottom: x.bottom * y.bottom }
}

pub spec fn one_over(x: Ratio) -> Ratio { Ratio { top: x.bottom, bottom: x.top } }

pub spec fn times(x: Ratio, y: Ratio) -> Ratio {
  Ratio { top: x.top * y.top, bottom: x.bottom * y.bottom }
}

pub spec fn lowest(part: Part) -> Int { part.amount * (whole - part.tolerance.below) }

pub spec fn highest(part: Part) -> Int { part.amount * (whole + part.tolerance.above) }

pub spec fn all_lowest(parts: [Part]) -> [Ratio] { parts.map(part => ratio(lowest(part))) }

pub spec fn all_highest(parts: [Part]) -> [Ratio] { parts.map(part => ratio(highest(part))) }

pub spec fn is_between(low: Int, x: Ratio, high: Int) -> Bool {
  x.bottom > 0 and at_most(ratio(low), x) and at_most(x, ratio(high))
}

// Whether these could be the real values of these parts.
pub spec fn could_be(values: [Ratio], parts: [Part]) -> Bool {
  values.size == parts.size
    and every i in 0..parts.size { is_between(lowest(parts[i]), values[i], highest(parts[i])) }
}

pub spec fn joined(kind: Kind, wiring: Wiring, x: Ratio, y: Ratio) -> Ratio {
  match (kind, wiring) {
    (:resistor, :series) | (:capacitor, :parallel) => plus(x, y)
    (:resistor, :parallel) | (:capacitor, :series) => one_over(plus(one_over(x), one_over(y)))
  }
}

// The value that a meter would show across parts that have these real values.
pub spec fn measured(kind: Kind, shape: Shape, values: [Ratio]) -> Ratio {
  require values.size == shape.count

  if shape.count == 1 { return values[0] }
  joined(kind, shape.outer, values[0], measured_rest(kind, shape, values))
}

// The same, for the parts after the first.
pub spec fn measured_rest(kind: Kind, shape: Shape, values: [Ratio]) -> Ratio {
  require values.size == shape.count and shape.count > 1

  if shape.count == 2 { return values[1] }
  joined(kind, shape.inner, values[1], values[2])
}

// Resistors side by side each get all of a voltage, and those in a row share it by their values.
pub spec fn divided(wiring: Wiring, own: Ratio, other: Ratio) -> Ratio {
  if wiring == :parallel { ratio(1) } else { times(own, one_over(plus(own, other))) }
}

// The share of an arrangement's voltage that's across one of its resistors.
pub spec fn voltage_share(shape: Shape, values: [Ratio], at: Int) -> Ratio {
  require values.size == shape.count and 0 <= at < shape.count

  if shape.count == 1 { return ratio(1) }
  (first, rest) = (values[0], measured_rest(:resistor, shape, values))
  if at == 0 { return divided(shape.outer, first, rest) }

  across_rest = divided(shape.outer, rest, first)
  if shape.count == 2 { return across_rest }
  times(across_rest, divided(shape.inner, values[at], values[3 - at]))
}

// The square of millivolts, divided by ohms, is microwatts.
pub spec fn heat(millivolts: Ratio, value: Ratio) -> Ratio {
  times(times(times(millivolts, millivolts), ratio(steps_per_ohm)), one_over(value))
}

// Whether a part is within its ratings, when the parts have these real values.
//
// Under a steady voltage, capacitors in a row share it by how much each one leaks, which no
// marking gives. So each has to stand all of it.
pub spec fn survives(shape: Shape, parts: [Part], values: [Ratio], at: Int, voltage: Int) -> Bool {
  require parts.size == shape.count and values.size == shape.count and 0 <= at < shape.count

  part = parts[at]
  max_power = part.max_power else return voltage <= part.max_voltage
  across = times(ratio(voltage), voltage_share(shape, values, at))
  at_most(across, ratio(part.max_voltage)) and at_most(heat(across, values[at]), ratio(max_power))
}

pub proof fn at_most_chains(x: Ratio, y: Ratio, z: Ratio) {
  require x.bottom > 0 and y.bottom > 0 and z.bottom > 0 and at_most(x, y) and at_most(y, z)
  claim at_most(x, z)
}

proof fn plus_grows(x: Ratio, y: Ratio, larger_x: Ratio, larger_y: Ratio) {
  require is_positive(x) and is_positive(y) and is_positive(larger_x) and is_positive(larger_y)
  require at_most(x, larger_x) and at_most(y, larger_y)
  claim at_most(plus(x, y), plus(larger_x, larger_y))
}

pub proof fn joined_grows(
  kind: Kind,
  wiring: Wiring,
  x: Ratio,
  y: Ratio,
  larger_x: Ratio,
  larger_y: Ratio,
) {
  require is_positive(x) and is_positive(y) and is_positive(larger_x) and is_positive(larger_y)
  require at_most(x, larger_x) and at_most(y, larger_y)
  claim is_positive(joined(kind, wiring, x, y))
    and is_positive(joined(kind, wiring, larger_x, larger_y))
  claim at_most(joined(kind, wiring, x, y), joined(kind, wiring, larger_x, larger_y))

  // Either the values add up or their reciprocals do, and taking reciprocals twice keeps the order.
  plus_grows(x, y, larger_x, larger_y)
  plus_grows(one_over(larger_x), one_over(larger_y), one_over(x), one_over(y))
}

// Raising any part's value never lowers the whole.
proof fn measured_grows(kind: Kind, shape: Shape, values: [Ratio], larger: [Ratio]) {
  require values.size == shape.count and larger.size == shape.count
  require every i in 0..shape.count {
    is_positive(values[i]) and is_positive(larger[i]) and at_most(values[i], larger[i])
  }

  claim is_positive(measured(kind, shape, values)) and is_positive(measured(kind, shape, larger))
  claim at_most(measured(kind, shape, values), measured(kind, shape, larger))

  if shape.count == 3 {
    joined_grows(kind, shape.inner, values[1], values[2], larger[1], larger[2])
  }

  if shape.count > 1 {
    joined_grows(
      kind,
      shape.outer,
      values[0],
      measured_rest(kind, shape, values),
      larger[0],
      measured_rest(kind, shape, larger),
    )
  }
}

// So the worst cases have every part at its lowest, and every part at its highest.
pub proof fn stays_between(kind: Kind, shape: Shape, parts: [Part], values: [Ratio]) {
  require parts.size == shape.count and could_be(values, parts)

  spec low = measured(kind, shape, all_lowest(parts))
  spec real = measured(kind, shape, values)
  spec high = measured(kind, shape, all_highest(parts))
  claim is_positive(low) and is_positive(real) and is_positive(high)
  claim at_most(low, real) and at_most(real, high)

  measured_grows(kind, shape, all_lowest(parts), values)
  measured_grows(kind, shape, values, all_highest(parts))
}
