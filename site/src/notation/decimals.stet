// Reads and writes decimal numbers as whole counts of a small unit, without any floats.

// Reads a number such as "4.7", "4,7", ".47" or "4,700", and multiplies it by 10^places. Returns
// none if the answer isn't a whole number that fits an Int, so nothing is ever rounded.
pub fn read(text: Str, places: Int) -> Int? {
  plain = if has_thousands(text) { text.replace(",", "") } else { text.replace(",", ".") }
  (before, after) = plain.cut('.')
  fraction = after else ""
  var digits = "{before}{fraction}"
  if digits.is_empty() or not is_digits(digits) { return none }

  var exponent = places - fraction.size
  while exponent < 0 and digits.size > 1 and digits.ends_with("0") {
    digits.truncate(digits.size - 1)
    exponent += 1
  }

  number = try digits.to_int()
  if number == 0 { return 0 }
  if exponent < 0 { return none }
  number.checked_mul(try Int(10).checked_pow(exponent))
}

// Whether the commas group thousands, as in "4,700". In "4,7" and "0,047" they're decimal marks.
fn has_thousands(text: Str) -> Bool {
  groups = text.cut('.').0.split(',').list()
  [first, _, ..] = groups[..] else return false
  1 <= first.size <= 3 and not first.starts_with("0") and groups[1..].all(group => group.size == 3)
}

pub fn is_digits(text: Str) -> Bool { text.bytes.all(byte => byte.is_digit()) }

// Writes count / 10^places in full, with no zeros at the end of its fraction.
pub fn write(count: Int, places: Int) -> Text {
  require count >= 0 and 0 <= places <= 18

  unit = Int(10).pow(places)
  var fraction = (count % unit).zero_pad(places)
  while fraction.ends_with("0") { fraction.truncate(fraction.size - 1) }
  if fraction.is_empty() { "{count / unit}" } else { "{count / unit}.{fraction}" }
}

// Splits a text such as "4.7 kΩ" into its number and whatever follows, without the space between.
pub fn split_number(text: Str) -> (Str, Str) {
  end = text.bytes.find_where(byte => byte is not '0'..='9' | '.' | ',') else text.size
  (text[..end], text[end..].trim())
}
