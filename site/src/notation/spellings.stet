// What the common spellings of a value mean, as a textbook has it. Nothing here runs: the claims
// about reading are written in these terms. An Amount counts thousandths of an ohm or a picofarad.
import ../rules/units { Kind }
import ./decimals { are_digits, stands_for }

// How many powers of ten a prefix is above an Amount's unit.
pub table letter_places(kind: Kind, letter: u8) -> Int? {
  :resistor  | 'R' or 'r' => 3
  :resistor  | 'k' or 'K' => 6
  :resistor  | 'M'        => 9
  :resistor  | 'G' or 'g' => 12
  :capacitor | 'p' or 'P' => 3
  :capacitor | 'n' or 'N' => 6
  :capacitor | 'u' or 'U' => 9
  _          | _          => none
}

pub spec fn is_unit(word: [u8], kind: Kind) -> Bool {
  if kind == :resistor {
    word == "ohm" or word == "ohms"
  } else {
    word == "f" or word == "farad" or word == "farads"
  }
}

// A number and then a prefix, as in "4.7k" or "100nF", or with the prefix for its point, as in
// "4k7".
pub spec fn is_prefixed(number: [u8], ending: [u8], kind: Kind, amount: Int) -> Bool {
  letter = ending.first() else return false
  places = letter_places(kind, letter) else return false
  is_scaled_by(number, places, ending[1..].lower_ascii(), kind, amount)
}

pub spec fn is_scaled_by(number: [u8], places: Int, tail: [u8], kind: Kind, amount: Int) -> Bool {
  if tail.size == 0 or is_unit(tail, kind) { return stands_for(number, places, amount) }
  are_digits(number) and are_digits(tail) and stands_for(number + "." + tail, places, amount)
}

// Ohms with no prefix, as in "4700" or "4700 ohms".
pub spec fn is_in_ohms(number: [u8], ending: [u8], kind: Kind, amount: Int) -> Bool {
  kind == :resistor
    and (ending.size == 0 or is_unit(ending.lower_ascii(), kind))
    and stands_for(number, 3, amount)
}

pub spec fn is_written_out(text: [u8], kind: Kind, amount: Int) -> Bool {
  end = text.find_where(byte => byte is not '0'..='9' | '.' | ',') else text.size
  (number, ending) = (text[..end], text[end..].trim())
  is_prefixed(number, ending, kind, amount) or is_in_ohms(number, ending, kind, amount)
}
