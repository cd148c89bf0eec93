// The one place that says what a value may mean, however it's written, or why it's refused. bands,
// prefixed and codes each read one notation, and this file puts their readings in order.
import unicode
import ../rules/units { Amount, Kind, Millivolts, Tolerance }
import ./bands
import ./codes
import ./decimals
import ./prefixed
import ./quantities
import ./reading { Reading, leads_with }
import ./spellings { has_ratings_or_commas, in_ascii, is_backward_color_code, spells }

// What a text comes to, on one kind of part.
pub type Verdict =
  | taken(reading: Reading, others: List<Reading>)
  | split_milliohm(megohms: Reading)
  | unreadable

// Why a resistor's value such as "1.5 mΩ" is refused. With a capital, it would be its `megohms`.
pub const milliohm_rule =
  "A small m is milli, and values go in whole milliohms. Megohms take a capital M."

pub fn interpret(text: Str, kind: Kind) -> Verdict {
  found = readings(text, kind)
  if not found.is_empty() { return :taken(found[0], found[1..]) }

  megohms = prefixed.as_megohms(split_ratings(respell(text)).0) else return :unreadable

  // Even with Capacitor chosen, "1.5 mΩ" is told about its m. But "2 mΩ" is just the wrong kind.
  if kind == :capacitor and read(text, :resistor) is not none { return :unreadable }
  :split_milliohm(megohms)
}

// The kind of part that the text is written for, even if it's refused.
pub fn Verdict.kind(self) -> Kind? {
  match self {
    :taken(reading, _) | :split_milliohm(reading) => reading.kind
    :unreadable => none
  }
}

// The meanings that are only offered, and never taken.
pub fn Verdict.others(self) -> List<Reading> {
  match self {
    :taken(_, others) => others
    :split_milliohm(megohms) => [megohms]
    :unreadable => []
  }
}

// What else the text might mean: all of its others on this kind of part, and one on the other kind.
pub fn alternatives(text: Str, kind: Kind) -> List<Reading> {
  (here, there) = (interpret(text, kind), interpret(text, kind.other()))
  match there {
    :taken(reading, _) | :split_milliohm(reading) if there != here => here.others() + [reading]
    else => here.others()
  }
}

// The chosen kind if the text is written for it, or else the other if the text is taken on that.
pub fn kind_of(text: Str, chosen: Kind) -> Kind? {
  if interpret(text, chosen).kind() == chosen { chosen } else { read(text, chosen.other())?.kind }
}

// Every value that the text could stand for on this kind of part, the likeliest first.
pub fn readings(text: Str, kind: Kind) -> List<Reading> {
  claim every amount: Amount {
    if spells(text, kind, amount) { leads_with(result, amount) }
  }

  // Whichever way round five or six bands are held, their true value is among these.
  claim every amount: Amount {
    if kind == :resistor and is_backward_color_code(text.bytes.lower_ascii(), amount) {
      any reading in result { reading.amount == amount }
    }
  }

  if bands.read(text.lower_ascii()) is some(banded) and kind == :resistor {
    turned = bands.read_backward(text.lower_ascii()) else return [banded]
    return if turned.amount == banded.amount { [banded] } else { [banded, turned] }
  }

  (value, tolerance, voltage) = split_ratings(respell(text))
  written = prefixed.read(value, kind)
  coded = codes.read(value.lower_ascii(), kind)

  usual = if looks_coded(value, kind) { coded + written } else { written + coded }
  in_order = with_second_meaning(usual, value, kind)
  prove every amount: Amount {
    if spells(text, kind, amount) { leads_with(in_order, amount) }
  }

  var found = List<Reading>()
  for at, reading in in_order {
    invariant if at == 0 { found.is_empty() } else { leads_with(found, in_order[0].amount) }

    if found.any(earlier => earlier.amount == reading.amount) { continue }
    found.push(reading.rated(tolerance, voltage))
  }

  found
}

// The likeliest meaning of the text.
pub fn read(text: Str, kind: Kind) -> Reading? {
  claim every amount: Amount {
    if spells(text, kind, amount) { result?.amount == amount }
  }

  readings(text, kind).first()
}

// Someone who types "470" most likely wants 470, but "472" is surely a code. With a letter, "104K"
// is a code on a capacitor, and 104 kΩ on a resistor. But nobody makes 103 GΩ, so "103G" is a code.
fn looks_coded(value: Str, kind: Kind) -> Bool {
  if decimals.is_digits(value) { return not value.ends_with("0") }
  kind == :capacitor or codes.ends_in_a_tolerance(value.lower_ascii())
}

// "2m" may be 2 MΩ, since people don't always keep to the case. "47E" may be 47 Ω, and the 16 of
// "10u16" may be a voltage.
fn with_second_meaning(take usual: List<Reading>, value: Str, kind: Kind) -> List<Reading> {
  // It never stands in for the usual meaning, even where that's refused.
  claim result.first() == old usual.first()

  if usual.is_empty() { return usual }
  second = match kind {
    :resistor => prefixed.as_megohms(value) else codes.as_ohms(value.lower_ascii())
    :capacitor => prefixed.as_whole_microfarads(value)
  }

  if second is some(reading) { usual.insert(1, reading) }
  usual
}

// Unicode has two omegas and two mus, and each is typed as whichever the keyboard has.
fn respell(text: Str) -> Text {
  claim result.bytes == in_ascii(text)

  unicode.trim(text)
    .replace("\u{3a9}", "ohm")
    .replace("\u{2126}", "ohm")
    .replace("\u{3c9}", "ohm")
    .replace("\u{b5}", "u")
    .replace("\u{3bc}", "u")
    .replace("\u{a0}", " ")
    .replace("\u{202f}", " ")
}

// Takes words such as "5%" and "50 V" off the end of a value.
fn split_ratings(text: Str) -> (Text, Tolerance?, Millivolts?) {
  claim if not has_ratings_or_commas(text) { result.0.bytes == text.bytes.word_list().join(" ") }

  joined = text.replace(", ", " ").replace(" %", "%").replace(" V", "V").replace(" v", "v")
  prove if not has_ratings_or_commas(text) { joined == text }
  proof words_have_no_ratings(text)
  var words = joined.words().list()
  var tolerance: Tolerance? = none
  var voltage: Millivolts? = none
  while words.size > 1 {
    invariant if not has_ratings_or_commas(text) {
      words.map(it => it.bytes) == text.bytes.word_list()
    }

    word = words[words.size - 1].lower_ascii()
    if tolerance is none and word.ends_with("%") {
      tolerance = quantities.read_tolerance(word) else break
    } else if voltage is none and word.has('v') {
      voltage = quantities.read_voltage(word) else break
    } else {
      break
    }

    words.truncate(words.size - 1)
  }

  (words.join(" "), tolerance, voltage)
}

proof fn words_have_no_ratings(text: [u8]) {
  claim if not has_ratings_or_commas(text) {
    every word in text.word_list() { not has_ratings_or_commas(word) }
  }
}
