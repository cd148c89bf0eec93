// A resistor's color code.
import ../rules/units { Amount, BasisPoints, Tolerance }
import ./codes
import ./reading { Reading }
import ./spellings { are_bands_for, color_figure, is_backward_color_code, is_color_code }

// `figure` is a band's digit, and also the power of ten that it multiplies by.
pub table Band | figure: Int | tolerance: BasisPoints? | paint: Literal {
  black        | 0           | none                    | "#1f1d1b"
  brown        | 1           | 100                     | "#7b4423"
  red          | 2           | 200                     | "#d42f25"
  orange       | 3           | none                    | "#f07f1a"
  yellow       | 4           | none                    | "#f7d21e"
  green        | 5           | 50                      | "#2f9648"
  blue         | 6           | 25                      | "#2457c5"
  violet       | 7           | 10                      | "#8340bd"
  gray         | 8           | 5                       | "#858585"
  white        | 9           | none                    | "#fbfbf8"
  gold         | -1          | 500                     | "#b8902c"
  silver       | -2          | 1000                    | "#bfc3c9"
}

pub const most = 6

// A resistor with only three bands has this tolerance.
const unmarked = Tolerance.even(2000)

// The likeliest meaning of three to six colors in lower case, as in "yellow violet red gold".
pub fn read(text: Str) -> Reading? {
  claim every amount: Amount {
    if is_color_code(text, amount) { result?.amount == amount }
  }

  claim every amount: Amount {
    if is_backward_color_code(text, amount) { result is not none }
  }

  claim if text.bytes.any(byte => byte.is_digit()) { result is none }

  proof digits_are_not_colors(text)
  var bands = try parse(text)
  prove every amount: Amount {
    if is_color_code(text, amount) { are_bands_for(bands.map(band => band.figure), amount) }
  }

  // Gold and silver never come first, so this resistor is being held backward.
  if (try bands.first()).figure < 0 { bands.reverse() }

  read_in_order(bands) else read_backward(text)
}

// Five or six bands often have a tolerance's color at both ends, so either may be the first.
pub fn read_backward(text: Str) -> Reading? {
  claim every amount: Amount {
    if is_backward_color_code(text, amount) { result?.amount == amount }
  }

  bands = try parse(text)
  if bands.size >= 5 { read_in_order(bands.reversed()) } else { none }
}

fn read_in_order(bands: [Band]) -> Reading? {
  claim every amount: Amount {
    if are_bands_for(bands.map(band => band.figure), amount) { result?.amount == amount }
  }

  match bands.size {
    3 => decode(bands[..2], bands[2], unmarked)
    4 => decode(bands[..2], bands[2], Tolerance.even(try bands[3].tolerance))
    // A sixth band is about temperature, which the search doesn't use.
    5 | 6 => decode(bands[..3], bands[3], Tolerance.even(try bands[4].tolerance))
    else => none
  }
}

// The colors that a text lists, whether or not they make a resistor.
pub fn parse(text: Str) -> List<Band>? {
  spec words = text.bytes.replace(",", " ").replace("-", " ").word_list()
  claim (result is not none) == every word in words { color_figure(word) is not none }
  claim if result is some(bands) {
    bands.map(band => band.figure) == words.map(word => color_figure(word) else 0)
  }

  var bands = List<Band>()
  for word in text.replace(",", " ").replace("-", " ").words() { bands.push(try named(word)) }
  bands
}

// A digit stays in some word, and no color has one.
proof fn digits_are_not_colors(text: [u8]) {
  spec spaced = text.replace(",", " ").replace("-", " ")
  claim if text.any(byte => byte.is_digit()) {
    any word in spaced.word_list() { color_figure(word) is none }
  }

  digit = text.first_where(byte => byte.is_digit()) else return
  some_word_has(spaced, digit)
}

proof fn some_word_has(text: [u8], digit: u8) {
  require text.has(digit) and '0' <= digit <= '9'
  claim any word in text.word_list() { word.has(digit) }
}

fn named(word: Str) -> Band? {
  claim result?.figure == color_figure(word)

  match word {
    "purple" => Band.violet
    "grey" => Band.gray
    else => Band.from_name(word)
  }
}

fn decode(digits: [Band], multiplier: Band, tolerance: Tolerance) -> Reading? {
  proved require 2 <= digits.size <= 3
  claim every amount: Amount {
    if (every band in digits { band.figure >= 0 })
        and amount == number_of(digits) * Int(10).power(multiplier.figure + 3) {
      result?.amount == amount
    }
  }

  var number = 0
  for at, band in digits {
    invariant number == number_of(digits[..at])

    if band.figure < 0 { return none }
    number = number * 10 + band.figure
  }

  amount = try Amount.of(number * Int(10).pow(multiplier.figure + 3))
  Reading { kind: :resistor, amount, notation: :color_bands, tolerance }
}

spec fn number_of(digits: [Band]) -> Int {
  last = digits.last() else return 0
  10 * number_of(digits[..digits.size - 1]) + last.figure
}

// The bands on a resistor, or none if no bands could say this. Precise parts have three digits.
pub fn of(amount: Amount, tolerance: Tolerance) -> List<Band>? {
  if tolerance == unmarked { return value_bands(amount, 2) }

  last = try Band.all.first_where(band => band.tolerance.map(Tolerance.even) == tolerance)
  (usual, other) = if tolerance.above < 200 { (3, 2) } else { (2, 3) }
  (try (value_bands(amount, usual) else value_bands(amount, other))) + [last]
}

fn value_bands(amount: Amount, digit_count: Int) -> List<Band>? {
  (digits, zeros) = try codes.significant(amount, digit_count)
  var bands = List<Band>()
  for digit in "{digits}".bytes { bands.push(try with_figure(digit - '0')) }
  bands + [try with_figure(zeros - 3)]
}

fn with_figure(figure: Int) -> Band? { Band.all.first_where(band => band.figure == figure) }

pub fn names(bands: [Band]) -> Text { bands.map(band => band.name).join(" ") }
