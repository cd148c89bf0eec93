import ./examples { capacitor, resistor }

fn thousands(fraction: Fraction) -> Text {
  ((fraction.top.divide_to_float(fraction.bottom) else 0.0) / 1000.0).to_fixed(1)
}

// Each part's peak volts and milliwatts, with 10 V across them all.
fn peaks(shape: Shape, parts: [Part]) -> List<Text> {
  List.filled_by(parts.size, at => {
    load = peak(shape, parts, at, 10_000)
    "{thousands(load.millivolts)} V {thousands(load.microwatts)} mW"
  })
}

test "exact resistors share a voltage by Ohm's law" {
  (a, b, c) = (resistor("100R", 0), resistor("200R", 0), resistor("600R", 0))
  expect peaks(:parallel_2, [a, b]) == ["10.0 V 1000.0 mW", "10.0 V 500.0 mW"]
  expect peaks(:series_3, [a, b, c]) == ["1.1 V 12.3 mW", "2.2 V 24.7 mW", "6.7 V 74.1 mW"]
  expect peaks(:before_a_pair, [a, b, c]) == ["4.0 V 160.0 mW", "6.0 V 180.0 mW", "6.0 V 60.0 mW"]
  expect peaks(:beside_a_row, [a, b, c]) == ["10.0 V 1000.0 mW", "2.5 V 31.3 mW", "7.5 V 93.8 mW"]
}

test "a resistor is hottest at the low end of its tolerance, when it's alone" {
  expect peaks(:single, [resistor("100R", 2000)]) == ["10.0 V 1250.0 mW"]
}

test "in a row, it can be hottest in the middle of its tolerance" {
  // At 80 Ω it takes 246.9 mW, at 120 Ω it takes 247.9 mW, and at 100 Ω it takes 250 mW.
  row = [resistor("100R", 2000, power: 249_000), resistor("100R", 0)]
  expect peaks(:series_2, row)[0] == "5.5 V 250.0 mW"
  expect not is_rated(:series_2, row, 0, 10_000)
}

test "a part may be loaded right up to its rating" {
  expect is_rated(:single, [resistor("100R", 0)], 0, 5000)
  expect not is_rated(:single, [resistor("100R", 0)], 0, 5001)
  expect is_rated(:single, [resistor("1M")], 0, 200_000)
  expect not is_rated(:single, [resistor("1M")], 0, 200_001)
}

test "each capacitor in a row has to stand the whole voltage" {
  row = [capacitor("1u"), capacitor("1u")]
  expect is_rated(:series_2, row, each(0, 1), 50_000)
  expect not is_rated(:series_2, row, each(0, 1), 50_001)
}
