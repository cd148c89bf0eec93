// Works out what someone means by a value, however it's written.
import unicode
import ../rules/units { Amount, Kind, Millivolts, Tolerance }
import ./bands
import ./codes
import ./decimals
import ./prefixed
import ./quantities
import ./reading { Reading, leads_with }
import ./spellings { has_ratings_or_commas, in_ascii, is_backward_color_code, spells }

// Every value that the text could stand for on this kind of part, the likeliest first.
pub fn readings(text: Str, kind: Kind) -> List<Reading> {
  claim every amount: Amount {
    if spells(text, kind, amount) { leads_with(result, amount) }
  }

  // Whichever way round five or six bands are held, their true value is among these.
  claim every amount: Amount {
    if kind == :resistor and is_backward_color_code(text.bytes.lower_ascii(), amount) {
      any reading in result { reading.amount == amount }
    }
  }

  if bands.read(text.lower_ascii()) is some(banded) and kind == :resistor {
    turned = bands.read_backward(text.lower_ascii()) else return [banded]
    return if turned.amount == banded.amount { [banded] } else { [banded, turned] }
  }

  (value, tolerance, voltage) = split_ratings(respell(text))
  written = prefixed.read(value, kind)
  coded = codes.read(value.lower_ascii(), kind)

  var in_order = if looks_coded(value, kind) { coded + written } else { written + coded }
  if less_likely(value, kind) is some(other) { in_order.push(other) }
  prove every amount: Amount {
    if spells(text, kind, amount) { leads_with(in_order, amount) }
  }

  var found = List<Reading>()
  for at, reading in in_order {
    invariant if at == 0 { found.is_empty() } else { leads_with(found, in_order[0].amount) }

    if found.any(earlier => earlier.amount == reading.amount) { continue }
    found.push(reading.rated(tolerance, voltage))
  }

  found
}

// The likeliest meaning of the text.
pub fn read(text: Str, kind: Kind) -> Reading? {
  claim every amount: Amount {
    if spells(text, kind, amount) { result?.amount == amount }
  }

  readings(text, kind).first()
}

// What a resistor's value would be if its small "m" were a capital.
pub fn as_megohms(text: Str) -> Reading? { prefixed.as_megohms(split_ratings(respell(text)).0) }

// Whether it's a resistor's value such as "1.5 mΩ", which is refused for the reason below.
pub fn splits_a_milliohm(text: Str) -> Bool {
  as_megohms(text) is not none and read(text, :resistor) is none
}

pub const milliohm_rule =
  "A small m is milli, and values go in whole milliohms. Megohms take a capital M."

// Whether the text is written as a value of this kind of part, even if it's too fine to be taken.
pub fn is_written_for(text: Str, kind: Kind) -> Bool {
  read(text, kind) is not none or (kind == :resistor and splits_a_milliohm(text))
}

// The kind of part that the text names. It stays as it was unless only the other kind makes sense.
pub fn kind_of(text: Str, current: Kind) -> Kind {
  is_other = not is_written_for(text, current) and read(text, current.other()) is not none
  if is_other { current.other() } else { current }
}

// Someone who types "470" most likely wants 470, but "472" is surely a code. With a letter, "104K"
// is a code on a capacitor, and 104 kΩ on a resistor. But nobody makes 103 GΩ, so "103G" is a code.
fn looks_coded(value: Str, kind: Kind) -> Bool {
  if decimals.is_digits(value) { return not value.ends_with("0") }
  kind == :capacitor or codes.ends_in_a_tolerance(value.lower_ascii())
}

// A meaning that's only ever offered after the usual one.
fn less_likely(value: Str, kind: Kind) -> Reading? {
  match kind {
    :resistor => codes.as_ohms(value.lower_ascii())
    :capacitor => prefixed.as_whole_microfarads(value)
  }
}

// Unicode has two omegas and two mus, and each is typed as whichever the keyboard has.
fn respell(text: Str) -> Text {
  claim result.bytes == in_ascii(text)

  unicode.trim(text)
    .replace("\u{3a9}", "ohm")
    .replace("\u{2126}", "ohm")
    .replace("\u{3c9}", "ohm")
    .replace("\u{b5}", "u")
    .replace("\u{3bc}", "u")
    .replace("\u{a0}", " ")
    .replace("\u{202f}", " ")
}

// Takes words such as "5%" and "50 V" off the end of a value.
fn split_ratings(text: Str) -> (Text, Tolerance?, Millivolts?) {
  claim if not has_ratings_or_commas(text) { result.0.bytes == text.bytes.word_list().join(" ") }

  joined = text.replace(", ", " ").replace(" %", "%").replace(" V", "V").replace(" v", "v")
  prove if not has_ratings_or_commas(text) { joined == text }
  proof words_have_no_ratings(text)
  var words = joined.words().list()
  var tolerance: Tolerance? = none
  var voltage: Millivolts? = none
  while words.size > 1 {
    invariant if not has_ratings_or_commas(text) {
      words.map(it => it.bytes) == text.bytes.word_list()
    }

    word = words[words.size - 1].lower_ascii()
    if tolerance is none and word.ends_with("%") {
      tolerance = quantities.read_tolerance(word) else break
    } else if voltage is none and word.has('v') {
      voltage = quantities.read_voltage(word) else break
    } else {
      break
    }

    words.truncate(words.size - 1)
  }

  (words.join(" "), tolerance, voltage)
}

proof fn words_have_no_ratings(text: [u8]) {
  claim if not has_ratings_or_commas(text) {
    every word in text.word_list() { not has_ratings_or_commas(word) }
  }
}
