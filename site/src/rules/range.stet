// The worst-case range of an arrangement's value, worked out exactly.
import big { Integer }
import ./fraction { Fraction }
import ./part { Part }
import ./physics { all_highest, all_lowest, highest, joined, lowest, measured, ratio }
import ./shape { Shape, Wiring }
import ./units { Allowance, Amount, Kind, whole }

// Both ends are in ten-thousandths of an Amount's unit.
pub data Range { low: Fraction, high: Fraction }

pub fn low_end(part: Part) -> Integer {
  claim result.value() == lowest(part)

  Integer.from_int(part.amount).mul_int(whole - part.tolerance.below)
}

pub fn high_end(part: Part) -> Integer {
  claim result.value() == highest(part)

  Integer.from_int(part.amount).mul_int(whole + part.tolerance.above)
}

// The values that are within `error` of an amount.
pub fn around(amount: Amount, error: Allowance) -> Range {
  claim result.low.value() == ratio(amount * (whole - error.below))
  claim result.high.value() == ratio(amount * (whole + error.above))

  Range {
    low: Fraction.whole(Integer.from_int(amount).mul_int(whole - error.below)),
    high: Fraction.whole(Integer.from_int(amount).mul_int(whole + error.above)),
  }
}

// Real parts can reach both ends of this range, and `physics.stays_between` shows that they can't
// get outside it.
pub fn worst_case(kind: Kind, shape: Shape, parts: [Part]) -> Range {
  require parts.size == shape.count

  claim result.low.value() == measured(kind, shape, all_lowest(parts))
  claim result.high.value() == measured(kind, shape, all_highest(parts))

  Range {
    low: combine(kind, shape, parts.map(low_end)),
    high: combine(kind, shape, parts.map(high_end)),
  }
}

fn combine(kind: Kind, shape: Shape, values: [Integer]) -> Fraction {
  require values.size == shape.count
  claim result.value() == measured(kind, shape, values.map(it => ratio(it.value())))

  first = Fraction.whole(values[0])
  if shape.count == 1 { return first }

  var rest = Fraction.whole(values[1])
  if shape.count == 3 {
    rest = join(kind, shape.inner, rest, Fraction.whole(values[2]))
  }

  join(kind, shape.outer, first, rest)
}

fn join(kind: Kind, wiring: Wiring, a: Fraction, b: Fraction) -> Fraction {
  claim result.value() == joined(kind, wiring, a.value(), b.value())

  if wiring.adds(kind) { a.add(b) } else { a.reciprocal().add(b.reciprocal()).reciprocal() }
}

pub fn Range.is_within(self, outer: Range) -> Bool {
  outer.low.is_at_most(@low) and @high.is_at_most(outer.high)
}
