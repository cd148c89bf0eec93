// What the common spellings of a value mean, as a textbook has it. Nothing here runs: the claims
// about reading are written in these terms. An Amount counts thousandths of an ohm or a picofarad.
import unicode
import ../rules/units { Kind }
import ./decimals { are_digits, stands_for }

// Whether the text is one of the common ways to write this value.
pub spec fn spells(text: Str, kind: Kind, amount: Int) -> Bool {
  (kind == :resistor and is_color_code(text.bytes.lower_ascii(), amount))
    or is_in_figures(text, kind, amount)
}

spec fn is_in_figures(text: Str, kind: Kind, amount: Int) -> Bool {
  ascii = in_ascii(text)
  if not text.bytes.any(byte => byte.is_digit()) or has_ratings_or_commas(ascii) { return false }

  // Of bare digits, "470" is a plain value and "472" is a code. So it is with "100G" and "103G".
  value: [u8] = ascii.word_list().join(" ".bytes)
  if are_digits(value) and value.size is 3 | 4 and value[value.size - 1] != '0' {
    is_digit_code(value, kind, amount)
  } else if kind == :resistor and is_digits_and_tolerance(value.lower_ascii()) {
    is_digit_code(value.lower_ascii(), kind, amount)
  } else {
    is_written_out(value, kind, amount)
      or (kind == :capacitor
        and not are_digits(value)
        and is_digit_code(value.lower_ascii(), kind, amount))
      or (kind == :capacitor and is_code_with_volts(value.lower_ascii(), amount))
  }
}

pub spec fn is_digits_and_tolerance(text: [u8]) -> Bool {
  text.size == 4 and are_digits(text[..3]) and text[2] != '0' and is_tolerance(:resistor, text[3])
}

spec fn is_tolerance(kind: Kind, letter: u8) -> Bool {
  if kind == :resistor { letter is 'f' | 'g' | 'j' } else { letter is 'j' | 'k' | 'm' | 'z' }
}

// Each omega is an ohm, each mu is a u, and a space that doesn't break is still a space.
pub spec fn in_ascii(text: Str) -> [u8] {
  unicode.trim(text).bytes
    .replace("\u{3a9}", "ohm")
    .replace("\u{2126}", "ohm")
    .replace("\u{3c9}", "ohm")
    .replace("\u{b5}", "u")
    .replace("\u{3bc}", "u")
    .replace("\u{a0}", " ")
    .replace("\u{202f}", " ")
}

pub spec fn has_ratings_or_commas(text: [u8]) -> Bool {
  text.any(byte => byte is '%' | 'v' | 'V' | ',')
}

// How many powers of ten a prefix is above an Amount's unit.
pub table letter_places(kind: Kind, letter: u8) -> Int? {
  :resistor  | 'R' or 'r' => 3
  :resistor  | 'k' or 'K' => 6
  :resistor  | 'M'        => 9
  :resistor  | 'G' or 'g' => 12
  :capacitor | 'p' or 'P' => 3
  :capacitor | 'n' or 'N' => 6
  :capacitor | 'u' or 'U' => 9
  _          | _          => none
}

pub spec fn is_unit(word: [u8], kind: Kind) -> Bool {
  if kind == :resistor {
    word == "ohm" or word == "ohms"
  } else {
    word == "f" or word == "farad" or word == "farads"
  }
}

// A number and then a prefix, as in "4.7k" or "100nF", or with the prefix for its point, as in
// "4k7".
pub spec fn is_prefixed(number: [u8], ending: [u8], kind: Kind, amount: Int) -> Bool {
  letter = ending.first() else return false
  places = letter_places(kind, letter) else return false
  is_scaled_by(number, places, ending[1..].lower_ascii(), kind, amount)
}

pub spec fn is_scaled_by(number: [u8], places: Int, tail: [u8], kind: Kind, amount: Int) -> Bool {
  if tail.size == 0 or is_unit(tail, kind) { return stands_for(number, places, amount) }
  are_digits(number) and are_digits(tail) and stands_for(number + "." + tail, places, amount)
}

// A number and a small "m", with nothing after that but more digits or the unit.
pub spec fn has_a_small_m(number: [u8], ending: [u8]) -> Bool {
  not number.has(',')
    and ending.size > 0
    and ending[0] == 'm'
    and (are_digits(ending[1..].lower_ascii()) or is_unit(ending[1..].lower_ascii(), :resistor))
}

// Ohms with no prefix, as in "4700" or "4700 ohms".
pub spec fn is_in_ohms(number: [u8], ending: [u8], kind: Kind, amount: Int) -> Bool {
  kind == :resistor
    and (ending.size == 0 or is_unit(ending.lower_ascii(), kind))
    and stands_for(number, 3, amount)
}

pub spec fn is_written_out(text: [u8], kind: Kind, amount: Int) -> Bool {
  end = text.find_where(byte => byte is not '0'..='9' | '.' | ',') else text.size
  (number, ending) = (text[..end], text[end..].trim())
  is_prefixed(number, ending, kind, amount) or is_in_ohms(number, ending, kind, amount)
}

// Two or three figures and a count of zeros, as in "472" and "4701". Three digits may end
// with a tolerance letter, as "104k" does. The text is in lower case.
pub spec fn is_digit_code(text: [u8], kind: Kind, amount: Int) -> Bool {
  is_lettered = text.size == 4 and is_tolerance(kind, text[3])
  digits = if is_lettered { text[..3] } else { text }
  if digits.size != 3 and (digits.size != 4 or kind != :resistor) { return false }

  (figures, zeros) = (digits[..digits.size - 1], Int(digits[digits.size - 1]) - '0')
  are_digits(digits)
    and digits[0] != '0'
    and figures.size + zeros <= 9
    and stands_for(figures, zeros + 3, amount)
}

// A capacitor's code, its tolerance and then up to 99,999 volts, as in "104k100".
pub spec fn is_code_with_volts(text: [u8], amount: Int) -> Bool {
  text.size > 3
    and is_digit_code(text[..3], :capacitor, amount)
    and is_tolerance_and_volts(text[3..])
}

pub spec fn is_tolerance_and_volts(ending: [u8]) -> Bool {
  3 <= ending.size <= 6 and ending[0] is 'j' | 'k' | 'm' and are_digits(ending[1..])
}

pub spec fn color_figure(color: [u8]) -> Int? {
  match color {
    "silver" => -2
    "gold" => -1
    "black" => 0
    "brown" => 1
    "red" => 2
    "orange" => 3
    "yellow" => 4
    "green" => 5
    "blue" => 6
    "violet" | "purple" => 7
    "gray" | "grey" => 8
    "white" => 9
    else => none
  }
}

// Colors in lower case, with spaces between them: two or three digits, a multiplier, and perhaps a
// tolerance and one band more.
pub spec fn is_color_code(text: [u8], amount: Int) -> Bool {
  are_colors(text) and are_bands_for(color_figures(text), amount)
}

// Five or six colors that are such a code from the last to the first.
pub spec fn is_backward_color_code(text: [u8], amount: Int) -> Bool {
  figures = color_figures(text)
  are_colors(text) and figures.size >= 5 and are_bands_for(figures.reversed(), amount)
}

spec fn are_colors(text: [u8]) -> Bool {
  not text.has(',')
    and not text.has('-')
    and every word in text.word_list() { color_figure(word) is not none }
}

spec fn color_figures(text: [u8]) -> [Int] {
  text.word_list().map(word => color_figure(word) else 0)
}

pub spec fn are_bands_for(figures: [Int], amount: Int) -> Bool {
  if not 3 <= figures.size <= 6 { return false }

  count = if figures.size <= 4 { 2 } else { 3 }
  two_digits = 10 * figures[0] + figures[1]
  number = if count == 2 { two_digits } else { 10 * two_digits + figures[2] }
  (every digit in figures[..count] { digit >= 0 })
    and (figures.size == 3 or figures[count + 1] is not 0 | 3 | 4 | 9)
    and decimals.is_scaled(amount, number, figures[count] + 3)
}
