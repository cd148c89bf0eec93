// The proof that real parts can reach a peak load, so that no part is refused without cause.
import ./divider { Terms, hottest_of, is_divider, share, terms_of }
import ./load { peak_is_rated }
import ./load_proof { divider_is_exact, load_grows, real_terms }
import ./part { Part }
import ./physics {
  Ratio, at_most, at_most_chains, could_be, heat, highest, is_between, is_positive, lowest, ratio,
  survives, times, voltage_share,
}
import ./shape { Shape }

// A part that's safe wherever the parts fall in their tolerances is rated for its peak load.
pub proof fn survivor_is_rated(shape: Shape, parts: [Part], at: Int, voltage: Int) {
  require parts.size == shape.count and 0 <= at < shape.count and voltage >= 0
  require every values: List<Ratio> {
    if could_be(values, parts) { survives(shape, parts, values, at, voltage) }
  }

  claim peak_is_rated(shape, parts, at, voltage)

  part = parts[at]
  terms = terms_of(shape, parts.map(lowest), parts.map(highest), at)
  for_volts = ratio(highest(part))
  for_heat = hottest_of(terms, lowest(part), highest(part))
  harshest_can_be(shape, parts, at, for_volts)
  harshest_can_be(shape, parts, at, for_heat)
  max_power = part.max_power else return

  volts_share = voltage_share(shape, harshest_values(shape, parts, at, for_volts), at)
  load_grows(voltage, share(terms, for_volts), volts_share, for_volts)
  at_most_chains(
    times(ratio(voltage), share(terms, for_volts)),
    times(ratio(voltage), volts_share),
    ratio(part.max_voltage),
  )

  heat_share = voltage_share(shape, harshest_values(shape, parts, at, for_heat), at)
  load_grows(voltage, share(terms, for_heat), heat_share, for_heat)
  at_most_chains(
    heat(times(ratio(voltage), share(terms, for_heat)), for_heat),
    heat(times(ratio(voltage), heat_share), for_heat),
    ratio(max_power),
  )
}

// One part has the value x. The one that shares a pair with it is at its highest, and the others
// are at their lowest.
spec fn harshest_values(shape: Shape, parts: [Part], at: Int, x: Ratio) -> List<Ratio> {
  require parts.size == shape.count and 0 <= at < shape.count

  values = physics.all_lowest(parts).with_item_at(at, x)
  if shape != :before_a_pair or at == 0 { return values }
  values.with_item_at(3 - at, ratio(highest(parts[3 - at])))
}

// Those values are within the tolerances, and give the part all that the harshest divider does.
proof fn harshest_can_be(shape: Shape, parts: [Part], at: Int, x: Ratio) {
  require parts.size == shape.count and 0 <= at < shape.count
  require is_between(lowest(parts[at]), x, highest(parts[at]))

  spec values = harshest_values(shape, parts, at, x)
  spec terms = terms_of(shape, parts.map(lowest), parts.map(highest), at)
  claim could_be(values, parts) and values[at] == x
  claim is_positive(share(terms, x)) and is_positive(voltage_share(shape, values, at))
  claim at_most(share(terms, x), voltage_share(shape, values, at))

  prove real_terms(shape, values, at) == terms by { cases shape }
  divider_is_exact(shape, values, at)
}
