import ./examples { amount, capacitor, resistor }

// The ends of the range in ohms or picofarads, to two places.
fn ends(shape: Shape, parts: [Part]) -> Text {
  range = worst_case(parts[0].kind, shape, parts)
  [range.low, range.high]
    .map(end => ((end.top.divide_to_float(end.bottom) else 0.0) / 1e7).to_fixed(2))
    .join(" to ")
}

test "resistors in each shape" {
  (a, b, c) = (resistor("100R", 1000), resistor("200R", 500), resistor("300R", 0))
  expect ends(:single, [a]) == "90.00 to 110.00"
  expect ends(:series_2, [a, b]) == "280.00 to 320.00"
  expect ends(:parallel_2, [a, b]) == "61.07 to 72.19"
  expect ends(:series_3, [a, b, c]) == "580.00 to 620.00"
  expect ends(:parallel_3, [a, b, c]) == "50.74 to 58.19"
  expect ends(:before_a_pair, [a, b, c]) == "206.33 to 233.53"
  expect ends(:beside_a_row, [a, b, c]) == "76.03 to 90.48"
}

test "capacitors add up side by side" {
  (a, b, c) = (capacitor("100p", 1000), capacitor("200p", 500), capacitor("300p", 0))
  expect ends(:parallel_2, [a, b]) == "280.00 to 320.00"
  expect ends(:series_2, [a, b]) == "61.07 to 72.19"
  expect ends(:before_a_pair, [a, b, c]) == "76.03 to 90.48"
}

test "a lopsided tolerance" {
  part = Part { ..capacitor("100p"), tolerance: units.Tolerance { below: 2000, above: 8000 } }
  expect ends(:single, [part]) == "80.00 to 180.00"
}

test "a range that ends right on the limit is within it" {
  range = worst_case(:resistor, :parallel_3, [resistor("10k"), resistor("20k"), resistor("10k")])
  expect range.is_within(around(amount("4k"), Allowance.even(500)))
  expect not range.is_within(around(amount("4k"), Allowance.even(499)))
  expect not range.is_within(around(amount("4k") + each(-1, 1), Allowance.even(500)))
}
