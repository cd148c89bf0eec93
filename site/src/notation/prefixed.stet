// Values that are written out, such as "4700", "4.7 kΩ", "4k7", "0.1 µF" and "100nK63".
import ../rules/units { Amount, Kind }
import ./codes
import ./decimals
import ./quantities
import ./reading { Reading, leads_with, with_rating }
import ./spellings {
  has_a_small_m, is_in_ohms, is_prefixed, is_scaled_by, is_written_out, letter_places,
}

// A prefix multiplies a number by 10^places to make an Amount.
data Prefix { word: Str, places: Int }

// Only "M" and "m" differ by their case.
const resistor_prefixes = [
  Prefix { word: "r", places: 3 },
  Prefix { word: "k", places: 6 },
  Prefix { word: "kil", places: 6 },
  Prefix { word: "kilo", places: 6 },
  Prefix { word: "M", places: 9 },
  Prefix { word: "meg", places: 9 },
  Prefix { word: "mega", places: 9 },
  Prefix { word: "g", places: 12 },
  Prefix { word: "milli", places: 0 },
  Prefix { word: "m", places: 0 },
]

// The likelier meaning comes first. Older capacitors say "MF" or "mfd" for microfarads.
const capacitor_prefixes = [
  Prefix { word: "p", places: 3 },
  Prefix { word: "pico", places: 3 },
  Prefix { word: "n", places: 6 },
  Prefix { word: "nano", places: 6 },
  Prefix { word: "u", places: 9 },
  Prefix { word: "micro", places: 9 },
  Prefix { word: "mfd", places: 9 },
  Prefix { word: "MF", places: 9 },
  Prefix { word: "milli", places: 12 },
  Prefix { word: "m", places: 12 },
  Prefix { word: "mf", places: 9 },
]

// Every way to read the text as a number with a prefix or a unit, the likeliest first.
pub fn read(text: Str, kind: Kind) -> List<Reading> {
  claim every amount: Amount {
    if is_written_out(text, kind, amount) { leads_with(result, amount) }
  }

  // A small "m" is milli. If a resistor's value has one and is read at all, it's as just that many
  // milliohms.
  claim if kind == :resistor and result.first() is some(first) {
    (figures, ending) = decimals.split_number(text)
    if has_a_small_m(figures, ending) {
      is_scaled_by(figures, 0, ending.bytes[1..].lower_ascii(), kind, first.amount)
    }
  }

  (number, rest) = decimals.split_number(text)
  if rest.is_empty() { return read_bare(number, kind) }
  if kind == :resistor and is_in_farads(rest) { return [] }

  // A capacitor may have only its tolerance after the number, as in "22J". A K, an M or an F there
  // is likelier to be a prefix or a unit.
  if kind == :capacitor and rest.lower_ascii() is "b" | "c" | "d" | "j" {
    return read_bare(number, kind).filter_map(reading => with_rating(reading, rest.lower_ascii()))
  }

  var found = List<Reading>()
  unit_places = if kind == :resistor { 3 } else { 15 }
  if without_unit(rest.lower_ascii(), kind) == "" {
    found.extend(plain(number, kind, [unit_places]))
  }

  prove every amount: Amount {
    if is_in_ohms(number, rest, kind, amount) { leads_with(found, amount) }
  }

  prove every amount: Amount {
    if is_prefixed(number, rest, kind, amount) { found.is_empty() or leads_with(found, amount) }
  }

  prefixes = if kind == :resistor { resistor_prefixes[..] } else { capacitor_prefixes[..] }
  for at, prefix in prefixes {
    // Nothing is found before the right prefix has had its turn, so its reading comes first.
    invariant every amount: Amount {
      if is_written_out(text, kind, amount) {
        leads_with(found, amount)
          or (found.is_empty()
            and is_prefixed(number, rest, kind, amount)
            and is_untried(rest[0], prefixes[..at]))
      }
    }

    proof first_prefix_is_the_letter(kind, at, rest[0])
    tail = after_prefix(rest, prefix.word) else continue
    found.push(read_prefixed(number, prefix.places, tail, kind) else continue)
  }

  found
}

// What a resistor's value would be if its small "m" were a capital.
pub fn as_megohms(text: Str) -> Reading? {
  (number, rest) = decimals.split_number(text)
  if is_in_farads(rest) { return none }
  reading = try read_prefixed(number, 9, try after_prefix(rest, "m"), :resistor)
  Reading { ..reading, notation: :miscased }
}

// The microfarads that a capacitor's value may be instead, since the 16 of "10u16" may be its
// voltage.
pub fn as_whole_microfarads(text: Str) -> Reading? {
  (number, rest) = decimals.split_number(text)
  tail = try after_prefix(rest, "u")
  if decimals.split_number(tail).0.size < 2 { return none }

  reading = try read_prefixed(number, 9, tail, :capacitor)
  Reading { ..reading, amount: try Amount.of(try decimals.read(number, 9)), notation: :plain }
}

// "1mF" is a capacitor, though it could be spelled out as a milliohm with the tolerance F.
fn is_in_farads(ending: Str) -> Bool { ending.lower_ascii() == "mf" }

spec fn is_untried(letter: u8, tried: [Prefix]) -> Bool {
  every prefix in tried {
    prefix.word.size > 0 and prefix.word[0].lower_ascii() != letter.lower_ascii()
  }
}

// Of the prefixes that start with one of the textbook's letters, the first is that letter alone,
// and has the textbook's power of ten.
proof fn first_prefix_is_the_letter(kind: Kind, at: Int, letter: u8) {
  spec prefixes = if kind == :resistor { resistor_prefixes[..] } else { capacitor_prefixes[..] }

  require 0 <= at < prefixes.size

  claim prefixes[at].word.size > 0
  claim if letter_places(kind, letter) is some(places)
      and is_untried(letter, prefixes[..at])
      and prefixes[at].word[0].lower_ascii() == letter.lower_ascii() {
    is_word_for(prefixes[at].word, letter) and prefixes[at].places == places
  }
}

spec fn is_word_for(word: [u8], letter: u8) -> Bool {
  word.size == 1
    and word[0] == if letter.lower_ascii() == 'm' { letter } else { letter.lower_ascii() }
}

// By custom, a capacitor's bare number is in microfarads if it's below 1, and else in picofarads.
fn read_bare(number: Str, kind: Kind) -> List<Reading> {
  if kind == :resistor { return plain(number, kind, [3]) }

  is_below_one = (decimals.read(number, 9) else Int.max_value()) < 1_000_000_000
  plain(number, kind, if is_below_one { [9, 3] } else { [3, 9] })
}

fn plain(number: Str, kind: Kind, choices: [Int]) -> List<Reading> {
  claim every amount: Amount {
    if choices.size > 0 and decimals.stands_for(number, choices[0], amount) {
      leads_with(result, amount)
    }
  }

  choices.filter_map(places => {
    Reading { kind, amount: try Amount.of(try decimals.read(number, places)), notation: :plain }
  })
}

// What follows a prefix, in lower case, or none if the text doesn't start with it.
fn after_prefix(text: Str, word: Str) -> Text? {
  claim if result is not none and word.size > 0 {
    text.size > 0 and text[0].lower_ascii() == word[0].lower_ascii()
  }

  claim if text.size > 0 and text[0] < 128 and is_word_for(word, text[0]) {
    result is some(tail) and tail.bytes == text.bytes[1..].lower_ascii()
  }

  is_cased = word == "m" or word.starts_with("M")
  compared = if is_cased { copy text } else { text.lower_ascii() }
  (try compared.strip_prefix(word)).lower_ascii()
}

// The tail may have more digits, as "4k7" does, and then a unit, and then a tolerance letter.
fn read_prefixed(number: Str, places: Int, tail: Str, kind: Kind) -> Reading? {
  claim every amount: Amount {
    if is_scaled_by(number, places, tail, kind, amount) { result?.amount == amount }
  }

  (fraction, rest) = decimals.split_number(tail)
  has_fraction = not fraction.is_empty()
  if has_fraction and not decimals.is_digits("{number}{fraction}") { return none }

  joined = if has_fraction { "{number}.{fraction}" } else { copy number }
  amount = try Amount.of(try decimals.read(joined, places))
  reading = Reading { kind, amount, notation: if has_fraction { :letter_code } else { :plain } }
  with_rating(reading, without_unit(rest, kind) else rest)
}

fn without_unit(text: Str, kind: Kind) -> Str? {
  claim if spellings.is_unit(text, kind) { result == "" }
  claim if result == "" {
    text.size > 0
      and (if kind == :capacitor { text[0] == 'f' } else { text[0] == 'o' or text[0] == 'r' })
  }

  names = if kind == :resistor { ["ohms", "ohm", "r"] } else { ["farads", "farad", "fd", "f"] }
  for name in names {
    if text.strip_prefix(name) is some(rest) { return rest.trim() }
  }

  none
}

// Writes a value with a letter in place of its point, as in "4k7", "470R" or "100n".
pub fn letter_code(kind: Kind, amount: Amount) -> Text {
  (prefix, places) = quantities.prefix_for(kind, amount)
  if kind == :capacitor and prefix.is_empty() { return "{decimals.write(amount, places)}F" }

  letter = if prefix.is_empty() { "R" } else { prefix }
  number = decimals.write(amount, places)
  (before, after) = number.cut('.')
  code = "{before}{letter}{after else ""}"

  // Without the 0, "103G" would be the marking of a 10 kΩ.
  if codes.ends_in_a_tolerance(code.lower_ascii()) { "{code}0" } else { code }
}
