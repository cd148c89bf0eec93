// Reads and writes the quantities that go with a value: tolerances, voltages, powers and lengths.
import unicode
import ../rules/part { Dimensions }
import ../rules/units {
  Allowance, Amount, BasisPoints, Excess, Kind, Microns, Microwatts, Millivolts, Tolerance,
}
import ./decimals

// Writes a value with the prefix that suits it, as in "4.7 kΩ" or "100 nF".
pub fn amount_text(kind: Kind, amount: Int) -> Text {
  require amount >= 0

  (prefix, places) = prefix_for(kind, amount)
  "{decimals.write(amount, places)} {prefix}{kind.symbol}"
}

// The prefix for a value, and how many powers of ten it's above an Amount's unit. Capacitors skip
// millifarads, as their makers do.
pub table prefix_for(kind: Kind, amount: Int) -> (Str, Int) {
  :resistor  | ..=999_999            => ("", 3)
  :resistor  | ..=999_999_999        => ("k", 6)
  :resistor  | ..=999_999_999_999    => ("M", 9)
  :resistor  | _                     => ("G", 12)
  :capacitor | ..=999_999            => ("p", 3)
  :capacitor | ..=999_999_999        => ("n", 6)
  :capacitor | ..=99_999_999_999_999 => ("µ", 9)
  :capacitor | _                     => ("", 15)
}

pub fn percent_text(points: Int) -> Text { "{decimals.write(points, 2)}%" }

pub fn tolerance_text(tolerance: Tolerance) -> Text {
  error_text(Allowance { below: tolerance.below, above: tolerance.above })
}

pub fn error_text(error: Allowance) -> Text {
  if error.below == error.above { return "±{percent_text(error.above)}" }
  "+{decimals.write(error.above, 2)}/−{percent_text(error.below)}"
}

// An error as it's typed into its field.
pub fn typed_error(error: Allowance) -> Text {
  (above, below) = (decimals.write(error.above, 2), decimals.write(error.below, 2))
  if error.below == error.above { above } else { "+{above}/-{below}" }
}

pub fn voltage_text(voltage: Int) -> Text { "{decimals.write(voltage, 3)} V" }

pub fn power_text(power: Int) -> Text {
  if power < 1_000_000 { "{decimals.write(power, 3)} mW" } else { "{decimals.write(power, 6)} W" }
}

pub fn millimeters_text(length: Int) -> Text { decimals.write(length, 3) }

pub fn size_text(size: Dimensions) -> Text {
  "{[size.length, size.width, size.height].map(side => millimeters_text(side)).join(" × ")} mm"
}

// Ties each number to the word after it by a no-break space, so that no line ends before its unit.
// It's only for showing a text, since fields and files keep plain spaces.
pub fn unbroken(text: Str) -> Text {
  var tied = "", is_after_digit = false
  for char in text.chars {
    tied.push_char(if char == ' ' and is_after_digit { '\u{a0}' } else { char })
    if char != ' ' { is_after_digit = char.is_digit() }
  }

  tied
}

// Reads "5", "5%" or "±0.5 %".
pub fn read_percent(text: Str) -> BasisPoints? {
  typed = tidy(text)
  unsigned = typed.strip_prefix("±")
    else typed.strip_prefix("+/-")
    else typed.strip_prefix("+-")
    else typed[..]
  BasisPoints.of(try read_points(unsigned))
}

fn read_points(text: Str) -> Int? {
  (number, "" | "%") = decimals.split_number(text) else return none
  read_small(number, 2)
}

// Reads a percentage, or a lopsided error such as "+80/-20" or "-20/+80". A side of 0 needs no
// sign.
pub fn read_error(text: Str) -> Allowance? {
  if read_percent(text) is some(points) { return Allowance.even(points) }

  typed = tidy(text)
  (first, some(second)) = typed.cut('/') else return none
  is_turned = first.starts_with("-") or second.starts_with("+")
  (above, below) = if is_turned { (second, first) } else { (first, second) }
  Allowance {
    below: try BasisPoints.of(try read_side(below, "-")),
    above: try Excess.of(try read_side(above, "+")),
  }
}

fn read_side(text: Str, sign: Str) -> Int? {
  if read_points(text) == 0 { 0 } else { read_points(try text.strip_prefix(sign)) }
}

// Reads a percentage, or a lopsided tolerance such as "+80/-20%".
pub fn read_tolerance(text: Str) -> Tolerance? {
  if read_percent(text) is some(points) { return Tolerance.even(points) }

  typed = tidy(text).replace("/", "")
  (above, some(below)) = (try typed.strip_prefix("+")).cut('-') else return none
  Tolerance { below: try read_percent(below), above: try read_percent(above) }
}

// Reads "5", "3.3 V", "3V3", "500 mV" or "1 kV".
pub fn read_voltage(text: Str) -> Millivolts? {
  typed = tidy(text)
  if has_unclear_comma(typed) { return none }

  (number, unit) = decimals.split_number(typed)
  Millivolts.of(try match unit {
    "" | "v" => decimals.read(number, 3)
    "mv" => decimals.read(number, 0)
    "kv" => decimals.read(number, 6)
    else => decimals.read("{number}.{try unit.strip_prefix("v")}", 3)
  })
}

// Parts are rated for both 6.3 V and 6300 V, so nothing says which of them "6,300 V" is.
fn has_unclear_comma(text: Str) -> Bool {
  text.split(',').list()[1..].any(after => {
    (after.bytes.find_where(byte => not byte.is_digit()) else after.size) == 3
  })
}

// Reads "0.25", "250 mW" or "1/4 W".
pub fn read_power(text: Str) -> Microwatts? {
  typed = tidy(text)
  (number, unit) = decimals.split_number(typed)
  Microwatts.of(try match unit {
    "" | "w" => read_small(number, 6)
    "mw" => decimals.read(number, 3)
    else => {
      (divisor, "" | "w") = decimals.split_number(try unit.strip_prefix("/")) else return none

      // A third of a watt rounds down, which is the safe way for a rating.
      (try read_small(number, 6)).checked_div(try divisor.to_int())
    }
  })
}

// Reads "3.2" or "3.2 mm".
pub fn read_length(text: Str) -> Microns? {
  typed = tidy(text)
  (number, "" | "mm") = decimals.split_number(typed) else return none
  Microns.of(try read_small(number, 3))
}

// Reads "6.5 × 2.5 × 2.5 mm" or "6.5x2.5x2.5".
pub fn read_size(text: Str) -> Dimensions? {
  sides = tidy(text).replace("×", "x").split('x').list().map(read_length)
  [some(length), some(width), some(height)] = sides[..] else return none
  Dimensions { length, width, height }
}

// A tolerance or a power that's just a number, with no sign or unit, in millionths.
pub fn read_bare(text: Str) -> Int? { read_small(tidy(text), 6) }

// Nobody means thousands of millimeters, watts or percent here, so "1,250" is one and a quarter.
fn read_small(number: Str, places: Int) -> Int? { decimals.read(number.replace(",", "."), places) }

fn tidy(text: Str) -> Text {
  typed = unicode.trim(text).lower_ascii().replace("−", "-")

  // A space inside a number stays, so that "1 1/2" is refused and not read as "11/2".
  typed.replace("± ", "±").replace(" /", "/").replace("/ ", "/")
}
