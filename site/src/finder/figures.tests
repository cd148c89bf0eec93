import ../rules/examples { amount, resistor }
import ../rules/range { around, worst_case }
import ../rules/units { BasisPoints }

test "a range is rounded outward" {
  third = worst_case(:resistor, :parallel_2, [resistor("1k", 0), resistor("2k", 0)])
  expect range_text(:resistor, third) == "666.66 Ω to 666.67 Ω"
  expect offsets(third, amount("680R")) == (-197, -196)
}

test "each end of a range has its own prefix" {
  expect range_text(:resistor, around(amount("1k"), 500)) == "950 Ω to 1.05 kΩ"
  expect range_text(:resistor, around(1, 100)) == "0.00099 Ω to 0.00101 Ω"
  expect range_text(:capacitor, around(amount("1F", :capacitor), 9999)) == "100 µF to 1.9999 F"
}

test "any request's range can be written" (kind: Kind, wanted: Amount, error: BasisPoints) {
  _ = range_text(kind, around(wanted, error))
  expect offsets(around(wanted, error), wanted) == (-Int(error), Int(error))
}

test "a drawer that gives two parts shows the heavier load" {
  (a, b) = (Pick { id: 1, part: resistor("100R", 0) }, Pick { id: 2, part: resistor("200R", 0) })
  arrangement = Arrangement { shape: :beside_a_row, picks: [a, a, b] }
  expect formula(arrangement) == "100 Ω ∥ (100 Ω + 200 Ω)"
  expect needs(arrangement, 4000).map(need => "{need.count}: {need.load_text()}") == [
    "2: Bears up to 160 mW of its 250 mW, and 4 V of its 200 V",
    "1: Bears up to 35.6 mW of its 250 mW, and 2.67 V of its 200 V",
  ]
}
