// The most that each part of an arrangement may have to bear, and whether it's rated for that.
import ./divider { harshest, hottest_of, share, terms_of }
import ./fraction { Fraction }
import ./part { Part }
import ./physics { Ratio, at_most, heat, highest, lowest, ratio, steps_per_ohm, times }
import ./range { high_end }
import ./shape { Shape }
import ./units { Millivolts }

pub data Load { millivolts: Fraction, microwatts: Fraction }

// `load_proof.rated_survives` shows that a part that passes this is safe.
pub fn is_rated(shape: Shape, parts: [Part], at: Size, voltage: Millivolts) -> Bool {
  require parts.size == shape.count and at < shape.count
  claim result == peak_is_rated(shape, parts, at, voltage)

  (part, load) = (parts[at], peak(shape, parts, at, voltage))
  load.millivolts.is_at_most(Fraction.from_int(part.max_voltage))
    and load.microwatts.is_at_most(Fraction.from_int(part.max_power else 0))
}

pub fn are_rated(shape: Shape, parts: [Part], voltage: Millivolts) -> Bool {
  require parts.size == shape.count
  claim result == every at in 0..parts.size { peak_is_rated(shape, parts, at, voltage) }

  for at in 0..parts.size {
    if not is_rated(shape, parts, at, voltage) { return false }
  }

  true
}

pub fn peak(shape: Shape, parts: [Part], at: Size, voltage: Millivolts) -> Load {
  require parts.size == shape.count and at < shape.count
  claim (result.millivolts.value(), result.microwatts.value()) == peak_of(shape, parts, at, voltage)

  (part, applied) = (parts[at], Fraction.from_int(voltage))
  if part.kind == :capacitor {
    return Load { millivolts: applied, microwatts: Fraction.from_int(0) }
  }

  rest = harshest(shape, parts, at)
  hottest = rest.hottest(part)
  across = applied.mul(rest.share_at(hottest))
  Load {
    millivolts: applied.mul(rest.share_at(Fraction.whole(high_end(part)))),
    microwatts: across.mul(across).mul(Fraction.from_int(steps_per_ohm)).mul(hottest.reciprocal()),
  }
}

pub spec fn peak_of(shape: Shape, parts: [Part], at: Int, voltage: Int) -> (Ratio, Ratio) {
  require parts.size == shape.count and 0 <= at < shape.count

  part = parts[at]
  if part.kind == :capacitor { return (ratio(voltage), ratio(0)) }
  terms = terms_of(shape, parts.map(lowest), parts.map(highest), at)
  hottest = hottest_of(terms, lowest(part), highest(part))
  (
    times(ratio(voltage), share(terms, ratio(highest(part)))),
    heat(times(ratio(voltage), share(terms, hottest)), hottest),
  )
}

pub spec fn peak_is_rated(shape: Shape, parts: [Part], at: Int, voltage: Int) -> Bool {
  require parts.size == shape.count and 0 <= at < shape.count

  (millivolts, microwatts) = peak_of(shape, parts, at, voltage)
  at_most(millivolts, ratio(parts[at].max_voltage))
    and at_most(microwatts, ratio(parts[at].max_power else 0))
}
