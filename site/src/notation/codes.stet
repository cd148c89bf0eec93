// The codes that are printed on small parts, such as "472", "4701", "01C", "2A104J" and "104K100".
import ../rules/units { Amount, Kind, Millivolts }
import ./decimals
import ./reading { Reading, leads_with, lettered_tolerance, with_rating }
import ./spellings { is_code_with_volts, is_digit_code }

// Every way to read a lower-case text as a code, the likeliest first.
pub fn read(text: Str, kind: Kind) -> List<Reading> {
  claim every amount: Amount {
    if is_digit_code(text, kind, amount) { leads_with(result, amount) }
  }

  claim every amount: Amount {
    if kind == :capacitor and is_code_with_volts(text, amount) { leads_with(result, amount) }
  }

  // A value that's written out, such as "47" or "100n", isn't mistaken for a code.
  claim if decimals.are_digits(text) and text.size is not 3 | 4 { result.is_empty() }
  claim if kind == :capacitor and text.bytes.any(byte => byte is 'p' | 'n' | 'u') {
    result.is_empty()
  }

  if kind == :resistor and read_eia_96(text) is some(reading) { return [reading] }

  voltage = if kind == :capacitor { coded_voltage(text.first_bytes(2)) } else { none }
  (digits, letter) = decimals.split_number(if voltage is none { text } else { text[2..] })
  has_volts = kind == :capacitor and voltage is none and letter.bytes is ['j' | 'k' | 'm', _, _, ..]
  coded_amounts(digits, kind).filter_map(amount => {
    var reading = Reading { kind, amount, notation: :digit_code, voltage }
    if has_volts { return with_rating(reading, letter) }

    is_unclear = kind == :capacitor and voltage is none and may_be_a_voltage(letter, amount)
    if not letter.is_empty() and not is_unclear {
      reading.tolerance = try lettered_tolerance(kind, amount, letter)
    }

    reading
  })
}

// The ohms that a resistor's lower-case code may be instead. "47e" is an old way to write 47 Ω, and
// "4700j" may be 4700 Ω ±5%.
pub fn as_ohms(text: Str) -> Reading? {
  (digits, letter) = decimals.split_number(text)
  is_unclear = letter == "e" or (letter == "j" and digits.ends_with("0"))
  if not is_unclear or read(text, :resistor).is_empty() { return none }

  amount = try Amount.of(try decimals.read(digits, 3))
  tolerance = lettered_tolerance(:resistor, amount, letter)
  Reading { kind: :resistor, amount, notation: :plain, tolerance }
}

// Whether a resistor's lower-case marking is like "103g", and not like "100g" or "103k".
pub fn ends_in_a_tolerance(text: Str) -> Bool {
  text.bytes is ['0'..='9', '0'..='9', '1'..='9', 'f' | 'g' | 'j']
}

// A tantalum's letter is its voltage, so "106C" is 16 V and not ±0.25%. Nothing in the text says
// which sort of capacitor it's on, so at the values that tantalums come in, it's taken for neither.
fn may_be_a_voltage(letter: Str, amount: Amount) -> Bool {
  nanofarads = amount / 1_000_000
  (letter is "c" | "d" and nanofarads >= 100) or (letter is "g" | "j" and nanofarads > 1000)
}

// The last digit says how many zeros follow the others, in ohms or picofarads.
fn coded_amounts(digits: Str, kind: Kind) -> List<Amount> {
  is_code_length = digits.size == 3 or (digits.size == 4 and kind == :resistor)
  if not is_code_length or not decimals.is_digits(digits) or digits.starts_with("0") { return [] }

  last = digits.size - 1
  zeros = Int(digits[last] - '0')
  exponents: List<Int> = match (kind, zeros) {
    // On ceramics, 8 and 9 divide by 100 and 10. On tantalums, 8 is eight zeros.
    (:capacitor, 8) => [-2, 8]
    (:capacitor, 9) => [-1]
    else => if zeros + last <= 9 { [zeros] } else { [] }
  }

  exponents.filter_map(exponent => Amount.of(try decimals.read(digits[..last], exponent + 3)))
}

// A capacitor's voltage code is a power of ten and then a letter, so "1H" is 50 V.
fn coded_voltage(code: Str) -> Millivolts? {
  [power, letter] = code.bytes else return none
  if power is not '0'..='3' { return none }
  Millivolts.of((try voltage_letter(letter)) * Int(10).pow(power - '0'))
}

table voltage_letter(letter: u8) -> Int? {
  'a'  => 1000
  'c'  => 1600
  'd'  => 2000
  'e'  => 2500
  'v'  => 3500
  'g'  => 4000
  'h'  => 5000
  'j'  => 6300
  else => none
}

const e96_series = [
  100, 102, 105, 107, 110, 113, 115, 118, 121, 124, 127, 130, 133, 137, 140, 143, 147, 150, 154,
  158, 162, 165, 169, 174, 178, 182, 187, 191, 196, 200, 205, 210, 215, 221, 226, 232, 237, 243,
  249, 255, 261, 267, 274, 280, 287, 294, 301, 309, 316, 324, 332, 340, 348, 357, 365, 374, 383,
  392, 402, 412, 422, 432, 442, 453, 464, 475, 487, 499, 511, 523, 536, 549, 562, 576, 590, 604,
  619, 634, 649, 665, 681, 698, 715, 732, 750, 768, 787, 806, 825, 845, 866, 887, 909, 931, 953,
  976,
]

// Two digits pick a value from the E96 series, and a letter multiplies it.
fn read_eia_96(text: Str) -> Reading? {
  [_, _, letter] = text.bytes else return none
  zeros = try "zyxabcdef".bytes.find(letter)
  base = try e96_series.get((try text[..2].parse_digits(10)) - 1)
  Reading {
    kind: :resistor,
    amount: base * Int(10).pow(zeros),
    notation: :eia_96,
    tolerance: units.Tolerance.even(100),
  }
}

// The code that a part of this value would carry, if there is one.
pub fn digit_code(kind: Kind, amount: Amount) -> Text? {
  figures = if kind == :resistor { [2, 3][..] } else { [2][..] }
  for count in figures {
    (digits, zeros) = significant(amount, count) else continue
    code = "{digits}{zeros - 3}"
    if zeros >= 3 and coded_amounts(code, kind).first() == amount { return code }
  }

  none
}

// Splits a number into so many digits and a count of zeros, if nothing is lost by that.
pub fn significant(number: Amount, count: Int) -> (Int, Int)? {
  zeros = Int(number).ilog10() + 1 - count
  if zeros < 0 or number % Int(10).pow(zeros) != 0 { return none }
  (number / Int(10).pow(zeros), zeros)
}
