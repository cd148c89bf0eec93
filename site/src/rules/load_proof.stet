// The proof that a part's peak load really is the most that it can get.
import ./divider { Terms, hottest_of, is_divider, share, terms_of }
import ./load { peak_is_rated, peak_of }
import ./part { Part }
import ./physics {
  Ratio, at_most, at_most_chains, could_be, divided, heat, highest, is_between, is_positive,
  is_same, joined, lowest, one_over, plus, ratio, steps_per_ohm, survives, times, voltage_share,
}
import ./shape { Shape }

// A part that's rated for its peak load is safe, wherever the parts fall in their tolerances.
pub proof fn rated_survives(shape: Shape, parts: [Part], values: [Ratio], at: Int, voltage: Int) {
  require parts.size == shape.count and could_be(values, parts) and 0 <= at < shape.count
  require voltage >= 0 and peak_is_rated(shape, parts, at, voltage)
  claim survives(shape, parts, values, at, voltage)

  part = parts[at]
  max_power = part.max_power else return
  terms = terms_of(shape, parts.map(lowest), parts.map(highest), at)
  x = values[at]
  (real, harsh) = (voltage_share(shape, values, at), share(terms, x))
  microwatts = peak_of(shape, parts, at, voltage).1
  harshest_is_worst(shape, parts, values, at)

  share_grows(terms, values[at], highest(part))
  at_most_chains(real, harsh, share(terms, ratio(highest(part))))
  load_grows(voltage, real, share(terms, ratio(highest(part))), x)

  hottest_is_worst(terms, voltage, lowest(part), values[at], highest(part))
  load_grows(voltage, real, harsh, x)
  at_most_chains(heat(times(ratio(voltage), harsh), x), microwatts, ratio(max_power))
}

// No real parts give a resistor more of the voltage than the harshest divider does.
proof fn harshest_is_worst(shape: Shape, parts: [Part], values: [Ratio], at: Int) {
  require parts.size == shape.count and could_be(values, parts) and 0 <= at < shape.count

  spec harsh = terms_of(shape, parts.map(lowest), parts.map(highest), at)
  claim is_divider(harsh) and is_positive(voltage_share(shape, values, at))
  claim at_most(voltage_share(shape, values, at), share(harsh, values[at]))

  real = real_terms(shape, values, at)
  divider_is_exact(shape, values, at)
  harsher_terms(shape, parts.map(lowest), values, parts.map(highest), at)
  harsher_share(real, harsh, values[at])
  at_most_chains(
    voltage_share(shape, values, at),
    share(real, values[at]),
    share(harsh, values[at]),
  )
}

// The divider that the other parts make, when they have these real values.
pub spec fn real_terms(shape: Shape, values: [Ratio], at: Int) -> Terms {
  require values.size == shape.count and 0 <= at < shape.count

  match (shape, at) {
    (:series_2, _) => in_a_row_with(values[1 - at])
    (:series_3, _) => in_a_row_with(plus(values[(at + 1) % 3], values[(at + 2) % 3]))
    (:beside_a_row, 1 | 2) => in_a_row_with(values[3 - at])
    (:before_a_pair, 0) => in_a_row_with(joined(:resistor, :parallel, values[1], values[2]))
    (:before_a_pair, _) => after_and_beside(values[0], values[3 - at])
    else => in_a_row_with(ratio(0))
  }
}

spec fn in_a_row_with(resistance: Ratio) -> Terms {
  Terms { gain: resistance.bottom, slope: resistance.bottom, offset: resistance.top }
}

spec fn after_and_beside(first: Ratio, beside: Ratio) -> Terms {
  Terms {
    gain: beside.top * first.bottom,
    slope: plus(first, beside).top,
    offset: first.top * beside.top,
  }
}

pub proof fn divider_is_exact(shape: Shape, values: [Ratio], at: Int) {
  require values.size == shape.count and 0 <= at < shape.count
  require every value in values { is_positive(value) }
  claim is_positive(voltage_share(shape, values, at))
  claim is_same(voltage_share(shape, values, at), share(real_terms(shape, values, at), values[at]))

  if shape.count == 3 and at == 0 {
    first_of_a_row(values[0], joined(:resistor, shape.inner, values[1], values[2]))
  } else if shape.count == 3 {
    later_in_a_row(values[0], values[1], values[2])
    one_of_a_pair(values[0], values[1], values[2])
  }
}

proof fn first_of_a_row(first: Ratio, rest: Ratio) {
  claim is_same(divided(:series, first, rest), share(in_a_row_with(rest), first))
}

proof fn later_in_a_row(a: Ratio, b: Ratio, c: Ratio) {
  spec across_both = divided(:series, plus(b, c), a)
  claim is_same(times(across_both, divided(:series, b, c)), share(in_a_row_with(plus(c, a)), b))
  claim is_same(times(across_both, divided(:series, c, b)), share(in_a_row_with(plus(a, b)), c))

  common = plus(b, c).top * plus(b, c).bottom
  cancels(
    common * b.bottom,
    times(across_both, divided(:series, b, c)),
    share(in_a_row_with(plus(c, a)), b),
  )
  cancels(
    common * c.bottom,
    times(across_both, divided(:series, c, b)),
    share(in_a_row_with(plus(a, b)), c),
  )
}

proof fn one_of_a_pair(a: Ratio, b: Ratio, c: Ratio) {
  spec across_both = divided(:series, joined(:resistor, :parallel, b, c), a)
  claim is_same(across_both, share(after_and_beside(a, c), b))
  claim is_same(across_both, share(after_and_beside(a, b), c))

  // Both parts of the pair get the same share, with the same factor to cancel.
  common = joined(:resistor, :parallel, b, c).bottom
  cancels(common, across_both, share(after_and_beside(a, c), b))
  cancels(common, across_both, share(after_and_beside(a, b), c))
}

// Naming the common factor keeps the products short enough to prove.
proof fn cancels(common: Int, x: Ratio, y: Ratio) {
  require x.top == common * y.top and x.bottom == common * y.bottom
  claim is_same(x, y)
}

spec fn is_harsher(harsh: Terms, real: Terms) -> Bool {
  is_divider(harsh)
    and is_divider(real)
    and harsh.slope * real.gain <= real.slope * harsh.gain
    and harsh.offset * real.gain <= real.offset * harsh.gain
}

proof fn harsher_terms(shape: Shape, lows: [Int], values: [Ratio], highs: [Int], at: Int) {
  require lows.size == shape.count and values.size == shape.count and highs.size == shape.count
  require 0 <= at < shape.count
  require every i in 0..shape.count { lows[i] > 0 and is_between(lows[i], values[i], highs[i]) }
  claim is_harsher(terms_of(shape, lows, highs, at), real_terms(shape, values, at))

  if shape == :series_3 {
    (b, c) = ((at + 1) % 3, (at + 2) % 3)
    physics.joined_grows(:resistor, :series, ratio(lows[b]), ratio(lows[c]), values[b], values[c])
  } else if shape == :before_a_pair and at == 0 {
    physics.joined_grows(:resistor, :parallel, ratio(lows[1]), ratio(lows[2]), values[1], values[2])
  } else if shape == :before_a_pair {
    (first, beside) = (values[0], values[3 - at])
    product_grows(lows[0] * first.bottom, beside.top, first.top, highs[3 - at] * beside.bottom)
    mul_monotonic(lows[0] * first.bottom, first.top, highs[3 - at] * beside.top)
  }
}

proof fn harsher_share(real: Terms, harsh: Terms, x: Ratio) {
  require is_harsher(harsh, real) and is_positive(x)
  claim at_most(share(real, x), share(harsh, x))
}

proof fn share_grows(terms: Terms, x: Ratio, high: Int) {
  require is_divider(terms) and is_positive(x) and at_most(x, ratio(high))
  claim at_most(share(terms, x), share(terms, ratio(high)))

  mul_monotonic(x.top, high * x.bottom, terms.gain * terms.offset)
}

proof fn hottest_is_worst(terms: Terms, voltage: Int, low: Int, x: Ratio, high: Int) {
  require is_divider(terms) and low > 0 and is_between(low, x, high) and voltage >= 0

  spec hottest = hottest_of(terms, low, high)
  claim is_positive(hottest)
  claim at_most(
    heat(times(ratio(voltage), share(terms, x)), x),
    heat(times(ratio(voltage), share(terms, hottest)), hottest),
  )

  nearer_is_hotter(terms.slope, terms.offset, x, hottest)
  hotter_share(terms, x, hottest)
  heat_grows(voltage, share(terms, x), x, share(terms, hottest), hottest)
}

proof fn hotter_share(terms: Terms, x: Ratio, hotter: Ratio) {
  spec (under, hotter_under) = (share(terms, x).bottom, share(terms, hotter).bottom)

  require x.top > 0 and hotter.top > 0
  require x.top * x.bottom * hotter_under * hotter_under
    <= hotter.top * hotter.bottom * under * under

  claim at_most(unit_heat(share(terms, x), x), unit_heat(share(terms, hotter), hotter))

  cancel_common(terms.gain * terms.gain, x, under * under, hotter, hotter_under * hotter_under)
}

// The same with the squares as plain numbers, which keeps the products short enough to prove.
proof fn cancel_common(gain: Int, x: Ratio, under: Int, hotter: Ratio, hotter_under: Int) {
  require gain >= 0 and x.top > 0 and hotter.top > 0
  require x.top * x.bottom * hotter_under <= hotter.top * hotter.bottom * under
  claim at_most(
    Ratio { top: gain * x.top * x.top * x.bottom, bottom: under * x.top },
    Ratio {
      top: gain * hotter.top * hotter.top * hotter.bottom,
      bottom: hotter_under * hotter.top,
    },
  )
}

// Heat goes as x / (slope·x + offset)², which rises as x comes nearer to offset / slope.
proof fn nearer_is_hotter(slope: Int, offset: Int, x: Ratio, nearer: Ratio) {
  spec matched = Ratio { top: offset, bottom: slope }
  spec under = slope * x.top + offset * x.bottom
  spec nearer_under = slope * nearer.top + offset * nearer.bottom

  require slope > 0 and offset >= 0 and is_positive(x) and is_positive(nearer)
  require (at_most(x, nearer) and at_most(nearer, matched))
    or (at_most(matched, nearer) and at_most(nearer, x))

  claim x.top * x.bottom * nearer_under * nearer_under <= nearer.top * nearer.bottom * under * under

  if at_most(x, nearer) and at_most(nearer, matched) {
    product_grows(slope * x.top, slope * nearer.top, offset * x.bottom, offset * nearer.bottom)
  } else {
    product_grows(offset * x.bottom, offset * nearer.bottom, slope * x.top, slope * nearer.top)
  }

  // The claim's two sides differ by this product, whose factors have the same sign.
  prove (nearer.top * x.bottom - x.top * nearer.bottom)
      * (offset * offset * x.bottom * nearer.bottom - slope * slope * x.top * nearer.top)
    >= 0
}

pub proof fn load_grows(voltage: Int, lower: Ratio, higher: Ratio, value: Ratio) {
  require voltage >= 0 and is_positive(lower) and is_positive(higher) and is_positive(value)
  require at_most(lower, higher)
  claim at_most(times(ratio(voltage), lower), times(ratio(voltage), higher))
  claim at_most(
    heat(times(ratio(voltage), lower), value),
    heat(times(ratio(voltage), higher), value),
  )

  heat_grows(voltage, lower, value, higher, value)
}

// Heat at any voltage is in proportion to this.
spec fn unit_heat(portion: Ratio, value: Ratio) -> Ratio {
  times(times(portion, portion), one_over(value))
}

proof fn heat_grows(
  voltage: Int,
  portion: Ratio,
  value: Ratio,
  other_portion: Ratio,
  other_value: Ratio,
) {
  require at_most(unit_heat(portion, value), unit_heat(other_portion, other_value))
  claim at_most(
    heat(times(ratio(voltage), portion), value),
    heat(times(ratio(voltage), other_portion), other_value),
  )

  (less, more) = (unit_heat(portion, value), unit_heat(other_portion, other_value))
  factor = voltage * voltage * steps_per_ohm
  prove heat(times(ratio(voltage), portion), value)
    == Ratio { top: factor * less.top, bottom: less.bottom }
  prove heat(times(ratio(voltage), other_portion), other_value)
    == Ratio { top: factor * more.top, bottom: more.bottom }
}
