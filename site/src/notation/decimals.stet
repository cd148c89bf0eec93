// Reads and writes decimal numbers as whole counts of a small unit, without any floats.

pub spec fn are_digits(text: [u8]) -> Bool {
  every byte in text { '0' <= byte <= '9' }
}

// Whether `count` is exactly number × 10^exponent.
pub spec fn is_scaled(count: Int, number: Int, exponent: Int) -> Bool {
  if exponent >= 0 {
    count == number * Int(10).power(exponent)
  } else {
    count * Int(10).power(-exponent) == number
  }
}

// Whether the text is digits with at most one point, and `count` is exactly that number ×
// 10^places.
pub spec fn stands_for(text: [u8], places: Int, count: Int) -> Bool {
  (before, after) = text.cut('.')
  fraction = after else []
  digits = before + fraction
  digits.size > 0
    and are_digits(digits)
    and is_scaled(count, value_of_digits(digits, 10), places - fraction.size)
}

// Reads a number such as "4.7", "4,7", ".47" or "4,700", and multiplies it by 10^places. Returns
// none if the answer isn't a whole number that fits an Int, so nothing is ever rounded.
pub fn read(text: Str, places: Int) -> Int? {
  claim every count: Int {
    if stands_for(text, places, count) { result == count }
  }

  claim if result is some(count) and not text.has(',') { stands_for(text, places, count) }

  plain = if has_thousands(text) { text.replace(",", "") } else { text.replace(",", ".") }
  (before, after) = plain.cut('.')
  fraction = after else ""
  digits = "{before}{fraction}"
  if digits.is_empty() or not is_digits(digits) { return none }
  scale(digits, places - fraction.size)
}

fn scale(written: Str, places: Int) -> Int? {
  proved require written.size > 0 and are_digits(written)
  claim every count: Int {
    (result == count) == is_scaled(count, value_of_digits(written, 10), places)
  }

  var digits: Text = written, exponent = places
  while exponent < 0 and digits.size > 1 and digits.ends_with("0") {
    invariant digits.size > 0 and are_digits(digits)
    invariant every count: Int {
      is_scaled(count, value_of_digits(digits, 10), exponent)
        == is_scaled(count, value_of_digits(written, 10), places)
    }

    digits.truncate(digits.size - 1)
    exponent += 1
  }

  number = try digits.to_int()
  if number == 0 { return 0 }
  if exponent < 0 { return none }
  number.checked_mul(try Int(10).checked_pow(exponent))
}

// Whether the commas group thousands, as in "4,700". In "4,7" and "0,047" they're decimal marks.
fn has_thousands(text: Str) -> Bool {
  (before, after) = text.cut('.')
  if (after else "").has(',') { return false }

  groups = before.split(',').list()
  [first, _, ..] = groups[..] else return false
  1 <= first.size <= 3 and not first.starts_with("0") and groups[1..].all(group => group.size == 3)
}

pub fn is_digits(text: Str) -> Bool { text.bytes.all(byte => byte.is_digit()) }

// Writes count / 10^places in full, with no zeros at the end of its fraction.
pub fn write(count: Int, places: Int) -> Text {
  require count >= 0 and 0 <= places <= 18

  unit = Int(10).pow(places)
  var fraction = (count % unit).zero_pad(places)
  while fraction.ends_with("0") { fraction.truncate(fraction.size - 1) }
  if fraction.is_empty() { "{count / unit}" } else { "{count / unit}.{fraction}" }
}

// Splits a text such as "4.7 kΩ" into its number and whatever follows, without the space between.
pub fn split_number(text: Str) -> (Str, Str) {
  end = text.bytes.find_where(byte => byte is not '0'..='9' | '.' | ',') else text.size
  (text[..end], text[end..].trim())
}
