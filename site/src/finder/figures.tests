import ../notation/markings
import ../rules/examples { amount, capacitor, resistor }
import ../rules/model { Exact, exact }
import ../rules/part { Part }
import ../rules/range { around, worst_case }
import ../rules/shape { Shape }
import ../rules/units { Allowance, BasisPoints }

test "a range is rounded outward" {
  third = worst_case(:resistor, :parallel_2, [resistor("1k", 0), resistor("2k", 0)])
  expect range_text(:resistor, third) == "666.66 Ω to 666.67 Ω"
  expect offsets(third, amount("680R")) == (-197, -196)
}

test "each end of a range has its own prefix" {
  expect range_text(:resistor, around(amount("1k"), Allowance.even(500))) == "950 Ω to 1.05 kΩ"
  expect range_text(:resistor, around(1, Allowance.even(100))) == "0.00099 Ω to 0.00101 Ω"
  expect range_text(:capacitor, around(amount("1F", :capacitor), Allowance.even(9999)))
    == "100 µF to 1.9999 F"
}

test "any request's range can be written" (kind: Kind, wanted: Amount, error: Allowance) {
  _ = range_text(kind, around(wanted, error))
  expect offsets(around(wanted, error), wanted) == (-Int(error.below), Int(error.above))
}

test "a drawer that gives two parts shows the heavier load" {
  (a, b) = (Pick { id: 1, part: resistor("100R", 0) }, Pick { id: 2, part: resistor("200R", 0) })
  arrangement = Arrangement { shape: :beside_a_row, picks: [a, a, b] }
  expect formula(arrangement) == "100 Ω ∥ (100 Ω + 200 Ω)"
  expect needs(arrangement, 4000).map(need => "{need.count}: {need.load_text()}") == [
    "2: Bears up to 160 mW of its 250 mW, and 4 V of its 200 V",
    "1: Bears up to 35.6 mW of its 250 mW, and 2.67 V of its 200 V",
  ]
}

test "capacitors in a row aren't written as a sum" {
  picks = ["1n", "2n", "3n"].map(value => Pick { id: 1, part: capacitor(value) })
  expect formula(Arrangement { shape: :before_a_pair, picks }) == "1 nF then (2 nF ∥ 3 nF)"
  expect formula(Arrangement { shape: :series_3, picks }) == "1 nF then 2 nF then 3 nF"
}

// Reads an end such as "4.653 kΩ" back, in an Amount's units.
fn read_back(text: Str, kind: Kind) -> Exact {
  (number, unit) = decimals.split_number(text)
  one = markings.read("1 {unit}", kind)?.amount else panic("it has a unit")
  places = (number.cut('.').1 else "").size
  digits = number.replace(".", "").to_int() else panic("it has a number")
  exact(digits, Int(10).pow(places)).times(exact(one))
}

test "a range's text takes in the whole range, and is within a ten-thousandth of it" (
  kind: Kind,
  wanted: Amount,
  error: Allowance,
) {
  (low_text, high_text) = range_text(kind, around(wanted, error)).cut_text(" to ")
  (low, high) = (read_back(low_text, kind), read_back(high_text else "", kind))
  (real_low, real_high) = (
    exact(wanted).times(exact(whole - error.below, whole)),
    exact(wanted).times(exact(whole + error.above, whole)),
  )
  expect not low.exceeds(real_low) and low.times(exact(10_001, 10_000)).exceeds(real_low)
  expect not real_high.exceeds(high) and real_high.times(exact(10_001, 10_000)).exceeds(high)
}

test "the loads that are shown are the model's, rounded up by less than a hundredth" (
  shape: Shape,
  values: [u16; 3],
  points: BasisPoints,
  voltage: u16,
) {
  picks = List.filled_by(shape.count, id => {
    part = resistor("1R", points % 5000, power: 10_000_000_000)
    Pick { id, part: Part { ..part, amount: 1000 + 100 * Int(values[id]) } }
  })

  arrangement = Arrangement { shape, picks }
  for at, need in needs(arrangement, voltage) {
    (millivolts, microwatts) = model.peak_load(arrangement, at, voltage)
    for (shown, real) in [(need.millivolts, millivolts), (need.microwatts, microwatts)] {
      least = real.rounded(:ceiling)
      expect least <= shown <= least + least / 100
    }
  }
}

test "a load that's too large to count is just an overload" {
  picks: List<Pick> = [Pick { id: 1, part: resistor("1 mΩ") }]
  expect needs(Arrangement { shape: :single, picks }, 100_000_000).map(need => need.load_text())
    == ["Overloaded: it's only rated for 250 mW and 200 V"]
}
