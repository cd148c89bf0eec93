test "values are written with the prefix that suits them" {
  expect amount_text(:resistor, 470) == "0.47 Ω"
  expect amount_text(:resistor, 999_000) == "999 Ω"
  expect amount_text(:resistor, 4_700_000) == "4.7 kΩ"
  expect amount_text(:resistor, 1_000_000_000) == "1 MΩ"
  expect amount_text(:capacitor, 22_000) == "22 pF"
  expect amount_text(:capacitor, 100_000_000) == "100 nF"
  expect amount_text(:capacitor, 4_700_000_000_000) == "4700 µF"
  expect amount_text(:capacitor, 220_000_000_000_000) == "0.22 F"
}

test "tolerances" {
  expect read_percent(each("5", "5%", "±5 %", "+/-5", " 5.00 ")) == 500
  expect read_percent(each("", "100", "-5", "5V", "0.001")) is none
  expect read_tolerance(each("+80/-20%", "+80% -20%")) == Tolerance { below: 2000, above: 8000 }
}

test "an error may be lopsided, in either order" {
  expect read_error(each("+80/-20", "+80/−20%", " +80% / -20% ", "-20/+80"))
    == Allowance { below: 2000, above: 8000 }
  expect read_error(each("+900/-99.99", "+900,0/-99,99"))
    == Allowance { below: 9999, above: 90_000 }
  expect read_error(each("+5/-0", "+5/0", "0/+5")) == Allowance { below: 0, above: 500 }
  expect read_error(each("+0/-5", "0/-5", "-5/0")) == Allowance { below: 500, above: 0 }
}

test "an even error reads as it always has" {
  expect read_error(each("5", "±5 %", "+/-5", "+5/-5")) == Allowance.even(500)
  expect read_error(each("", "100", "200", "-5", "+5")) is none
}

test "an error is refused if a side is too wide, or it's unclear which side is which" {
  expect read_error(each("+901/-20", "+900.01/-20", "+80/-100", "+100/-100")) is none
  expect read_error(each("80/20", "+80/20", "+80/+20", "-80/-20", "+80/", "+8/0-20", "+1/-2/-3"))
    is none
}

test "an error reads back, as it's shown and as it's typed" (error: Allowance) {
  expect read_error(error_text(error)) == error and read_error(typed_error(error)) == error
}

test "voltages" {
  expect read_voltage(each("3.3", "3,3 V", "3V3", "3300mV", "0.0033 kV")) == 3300
  expect read_voltage("0") == 0
  expect read_voltage(each("", "V", "-5", "5 A", "3.3V3", "101kV")) is none
}

test "a voltage's comma before three digits could be either mark, so it's refused" {
  expect read_voltage(each("6,300 V", "1,000 V")) is none
  expect read_voltage(each("6,3 V", "6,30 V")) == 6300
  expect read_voltage(each("1000 V", "1 kV")) == 1_000_000
}

test "powers" {
  expect read_power(each("0.25", "1/4", "1/4 W", "250 mW")) == 250_000
  expect read_power(each("", "0", "1/0", "1 1/2", "5 V")) is none
}

test "lengths" {
  expect read_length(each("3.2", "3,2 mm")) == 3200
  expect read_length(each("", "0", "1 in")) is none
}

test "a comma before three digits doesn't make a gap or a power a thousand times as large" {
  expect read_length("1,250") == 1250
  expect read_size("2,000 x 1,250 x 0,600") == Dimensions { length: 2000, width: 1250, height: 600 }
  expect read_power(each("1,000", "1,000 W", "1,000 mW")) == 1_000_000
}

test "millimeters, watts and percents mean the same with a comma as with a point" (
  whole: u8,
  fraction: u16,
) {
  for places in 1..=4 {
    digits = (Int(fraction) % Int(10).pow(places)).zero_pad(places)
    (comma, point) = ("{whole},{digits}", "{whole}.{digits}")
    expect read_length(comma) == read_length(point)
    expect read_power(comma) == read_power(point)
    expect read_percent(comma) == read_percent(point)
  }
}

test "a voltage's comma means a point, or is refused if just three digits follow it" (
  whole: u8,
  fraction: u16,
) {
  for places in 1..=4 {
    digits = (Int(fraction) % Int(10).pow(places)).zero_pad(places)
    for start in ["", "0", "{whole}"] {
      for unit in ["", "V", " v", " mV", " kV"] {
        as_point = read_voltage("{start}.{digits}{unit}")
        expect read_voltage("{start},{digits}{unit}") == if places == 3 { none } else { as_point }
      }
    }
  }

  thousands = "{whole},{(fraction % 1000).zero_pad(3)}"
  expect read_voltage(each("{thousands}.5 V", "{thousands},000 mV", "{thousands}V5")) is none
}

test "what's written reads back" (
  tolerance: Tolerance,
  voltage: Millivolts,
  power: Microwatts,
  length: Microns,
) {
  expect read_tolerance(tolerance_text(tolerance)) == tolerance
  expect read_voltage(voltage_text(voltage)) == voltage
  expect read_power(power_text(power)) == power
  expect read_length(millimeters_text(length)) == length
}

test "a number is tied to its unit, and a line can still end between other words" {
  expect unbroken("up to 6.13 mW of its 125 mW, axial 1/4 W").replace("\u{a0}", "~")
    == "up to 6.13~mW of its 125~mW, axial 1/4~W"
  expect unbroken("1 kΩ ∥ 104  K").replace("\u{a0}", "~") == "1~kΩ ∥ 104~~K"
}
