// The proof that a part's peak load really is the most that it can get.
import ./divider { Terms, hottest_of, is_divider, share, terms_of }
import ./load { peak_is_rated, peak_of }
import ./part { Part }
import ./physics {
  Ratio, at_most, at_most_chains, could_be, heat, highest, is_positive, lowest, one_over, ratio,
  steps_per_ohm, survives, times, voltage_share,
}
import ./shape { Shape }

// A part that's rated for its peak load is safe, wherever the parts fall in their tolerances.
pub proof fn rated_survives(shape: Shape, parts: [Part], values: [Int], at: Int, voltage: Int) {
  require parts.size == shape.count and could_be(values, parts) and 0 <= at < shape.count
  require voltage >= 0 and peak_is_rated(shape, parts, at, voltage)
  claim survives(shape, parts, values, at, voltage)

  part = parts[at]
  max_power = part.max_power else return
  terms = terms_of(shape, parts.map(lowest), parts.map(highest), at)
  x = ratio(values[at])
  (real, harsh) = (voltage_share(shape, values, at), share(terms, x))
  microwatts = peak_of(shape, parts, at, voltage).1
  harshest_is_worst(shape, parts, values, at)

  share_grows(terms, values[at], highest(part))
  at_most_chains(real, harsh, share(terms, ratio(highest(part))))
  load_grows(voltage, real, share(terms, ratio(highest(part))), x)

  hottest_is_worst(terms, voltage, lowest(part), values[at], highest(part))
  load_grows(voltage, real, harsh, x)
  at_most_chains(heat(times(ratio(voltage), harsh), x), microwatts, ratio(max_power))
}

// No real parts give a resistor more of the voltage than the harshest divider does.
proof fn harshest_is_worst(shape: Shape, parts: [Part], values: [Int], at: Int) {
  require parts.size == shape.count and could_be(values, parts) and 0 <= at < shape.count

  spec harsh = terms_of(shape, parts.map(lowest), parts.map(highest), at)
  claim is_divider(harsh) and is_positive(voltage_share(shape, values, at))
  claim at_most(voltage_share(shape, values, at), share(harsh, ratio(values[at])))

  real = terms_of(shape, values, values, at)
  divider_is_exact(shape, values, at)
  harsher_terms(shape, parts.map(lowest), values, parts.map(highest), at)
  harsher_share(real, harsh, values[at])
  at_most_chains(
    voltage_share(shape, values, at),
    share(real, ratio(values[at])),
    share(harsh, ratio(values[at])),
  )
}

proof fn divider_is_exact(shape: Shape, values: [Int], at: Int) {
  require values.size == shape.count and 0 <= at < shape.count
  require every value in values { value > 0 }
  claim is_positive(voltage_share(shape, values, at))
  claim at_most(
    voltage_share(shape, values, at),
    share(terms_of(shape, values, values, at), ratio(values[at])),
  )
}

spec fn is_harsher(harsh: Terms, real: Terms) -> Bool {
  is_divider(harsh)
    and is_divider(real)
    and harsh.slope * real.gain <= real.slope * harsh.gain
    and harsh.offset * real.gain <= real.offset * harsh.gain
}

proof fn harsher_terms(shape: Shape, lows: [Int], values: [Int], highs: [Int], at: Int) {
  require lows.size == shape.count and values.size == shape.count and highs.size == shape.count
  require 0 <= at < shape.count
  require every i in 0..shape.count { 0 < lows[i] <= values[i] <= highs[i] }
  claim is_harsher(terms_of(shape, lows, highs, at), terms_of(shape, values, values, at))

  if shape == :before_a_pair and at == 0 {
    mul_monotonic(lows[1], values[1], lows[2] * values[2])
    mul_monotonic(lows[2], values[2], lows[1] * values[1])
  } else if shape == :before_a_pair {
    mul_monotonic(lows[0], values[0], highs[3 - at] * values[3 - at])
  }
}

proof fn harsher_share(real: Terms, harsh: Terms, x: Int) {
  require is_harsher(harsh, real) and x > 0
  claim at_most(share(real, ratio(x)), share(harsh, ratio(x)))
}

proof fn share_grows(terms: Terms, x: Int, high: Int) {
  require is_divider(terms) and 0 < x <= high
  claim at_most(share(terms, ratio(x)), share(terms, ratio(high)))
}

proof fn hottest_is_worst(terms: Terms, voltage: Int, low: Int, x: Int, high: Int) {
  require is_divider(terms) and 0 < low <= x <= high and voltage >= 0

  spec hottest = hottest_of(terms, low, high)
  claim is_positive(hottest)
  claim at_most(
    heat(times(ratio(voltage), share(terms, ratio(x))), ratio(x)),
    heat(times(ratio(voltage), share(terms, hottest)), hottest),
  )

  nearer_is_hotter(terms.slope, terms.offset, x, hottest.top, hottest.bottom)
  hotter_share(terms, x, hottest)
  heat_grows(voltage, share(terms, ratio(x)), ratio(x), share(terms, hottest), hottest)
}

proof fn hotter_share(terms: Terms, x: Int, hotter: Ratio) {
  spec (under, hotter_under) = (share(terms, ratio(x)).bottom, share(terms, hotter).bottom)

  require x > 0 and hotter.top > 0
  require x * hotter_under * hotter_under <= hotter.top * hotter.bottom * under * under

  claim at_most(
    unit_heat(share(terms, ratio(x)), ratio(x)),
    unit_heat(share(terms, hotter), hotter),
  )

  cancel_common(terms.gain * terms.gain, x, under * under, hotter, hotter_under * hotter_under)
}

// The same with the squares as plain numbers, which keeps the products short enough to prove.
proof fn cancel_common(gain: Int, x: Int, under: Int, hotter: Ratio, hotter_under: Int) {
  require gain >= 0 and x > 0 and hotter.top > 0
  require x * hotter_under <= hotter.top * hotter.bottom * under
  claim at_most(
    Ratio { top: gain * x * x, bottom: under * x },
    Ratio {
      top: gain * hotter.top * hotter.top * hotter.bottom,
      bottom: hotter_under * hotter.top,
    },
  )
}

// Heat goes as x / (slope·x + offset)², which rises as x comes nearer to offset / slope.
proof fn nearer_is_hotter(slope: Int, offset: Int, x: Int, top: Int, bottom: Int) {
  require slope > 0 and offset >= 0 and x > 0 and top > 0 and bottom > 0
  require (x * bottom <= top and slope * top <= offset * bottom)
    or (top <= x * bottom and offset * bottom <= slope * top)
  claim x * (slope * top + offset * bottom) * (slope * top + offset * bottom)
    <= top * bottom * (slope * x + offset) * (slope * x + offset)

  product_grows(slope * x, slope * top, offset, offset * bottom)
  product_grows(offset, offset * bottom, slope * x, slope * top)

  // The claim's two sides differ by this product, whose factors have the same sign.
  prove (top - x * bottom) * (offset * offset * bottom - slope * slope * x * top) >= 0
}

proof fn load_grows(voltage: Int, lower: Ratio, higher: Ratio, value: Ratio) {
  require voltage >= 0 and is_positive(lower) and is_positive(higher) and is_positive(value)
  require at_most(lower, higher)
  claim at_most(times(ratio(voltage), lower), times(ratio(voltage), higher))
  claim at_most(
    heat(times(ratio(voltage), lower), value),
    heat(times(ratio(voltage), higher), value),
  )

  heat_grows(voltage, lower, value, higher, value)
}

// Heat at any voltage is in proportion to this.
spec fn unit_heat(portion: Ratio, value: Ratio) -> Ratio {
  times(times(portion, portion), one_over(value))
}

proof fn heat_grows(
  voltage: Int,
  portion: Ratio,
  value: Ratio,
  other_portion: Ratio,
  other_value: Ratio,
) {
  require at_most(unit_heat(portion, value), unit_heat(other_portion, other_value))
  claim at_most(
    heat(times(ratio(voltage), portion), value),
    heat(times(ratio(voltage), other_portion), other_value),
  )

  (less, more) = (unit_heat(portion, value), unit_heat(other_portion, other_value))
  factor = voltage * voltage * steps_per_ohm
  prove heat(times(ratio(voltage), portion), value)
    == Ratio { top: factor * less.top, bottom: less.bottom }
  prove heat(times(ratio(voltage), other_portion), other_value)
    == Ratio { top: factor * more.top, bottom: more.bottom }
}
