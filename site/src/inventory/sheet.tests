import ../helpers { whole_milliohms, write_a_count, write_percent, write_watts }
import ../notation/markings
import ../notation/typing { Typing, by_keys }
import ../rules/cabinet { Count }
import ../rules/part { Part }
import ./sample

fn drawers_from(text: Str) -> List<Drawer> fails Unreadable { read(text).drawers() }

fn complaint(text: Str) -> Text {
  _ = read(text) catch error { return error.message }
  "none"
}

test "the sample survives being saved and opened" {
  drawers = sample.stocked.drawers.values()
  expect drawers.size == 48 and drawers_from(write(drawers)) == drawers
}

test "any drawer survives being saved and opened" (part: Part, count: Count) {
  if not part.package.suits(part.kind) { return }
  drawers = [Drawer { label: each("A1", "=1+1", "a, \"b\"", "'top", "07"), part, count }]
  if part.package.body == :can and part.amount < 100_000_000 {
    expect complaint(write(drawers)).starts_with("Line 2: No can is below 0.1 µF.")
    return
  }

  expect drawers_from(write(drawers)) == drawers and read(write(drawers)).guesses().is_empty()
}

test "a sheet from a spreadsheet, with its own order and separator" {
  drawers =
    drawers_from("Count;Value;Drawer;Package\n3;4,7k 1%;A1;603\n;;;\n2;104K 50V;A2;Ceramic Disc\n")
  expect drawers.map(it => (it.part.kind, Int(it.part.amount), it.part.package))
    == [(:resistor, 4_700_000, :chip_0603), (:capacitor, 100_000_000, :disc)]
}

test "an extra column is named wherever it stands, unless it has no heading and nothing in it" {
  (heading, text, at) = (each("", " ", "notes"), each("", " ", "25 V"), each(0..=4))
  var headings: List<Text> = ["drawer", "value", "count", "package"]
  var cells: List<Text> = ["A1", "1k 1%", "1", "0603"]
  headings.insert(at, heading)
  cells.insert(at, text)
  unread = read("{headings.join(",")}\n{cells.join(",")}").unread_columns
  expect unread.size == if heading.is_blank() and text.is_blank() { 0 } else { 1 }
}

test "a comma before three digits is refused in a voltage, and groups thousands in a value" {
  header = "drawer;value;tolerance;count;package;voltage\n"
  expect complaint("{header}H1;100u;20;1;small can;{each("6,300 V", "1,000 V")}")
    .starts_with("Line 2: Give a rated voltage")
  expect complaint("{header}H1;100u 6,300V;20;1;small can;").starts_with("Line 2: Give a value")
  part = drawers_from("{header}A1;4,700;5;1;axial 1/4 W;6,30 V")[0].part
  expect part.amount == 4_700_000 and part.max_voltage == 6300
}

test "a mistake is reported with its line" {
  header = "drawer,value,count,package\n"
  expect complaint("") == "There's no column called “drawer”."
  expect complaint("{header}A1,1k 1%,1,0603\nA2,1k 1%,few,0603") == "Line 3: {write_a_count}"
  expect complaint("{header}A1,104J,1,0603") == "Line 2: The kind has to be resistor or capacitor."
  expect complaint("{header}A1,1k 1%,1,crate")
    .starts_with("Line 2: The package has to be one of: 0402,")
  expect complaint(
    "drawer,kind,value,tolerance,count,package,voltage\nH1,capacitor,100 16V,20%,5,small can,"
  ) == "Line 2: No can is below 0.1 µF. Write its unit, as in 47 µF."
  expect complaint("{header}A1,1k") == "Line 2 isn't valid CSV."
}

// The ways to write a number with a small m, from the digits on each side of its point.
fn with_a_small_m(before: Str, after: Str) -> List<Text> {
  var texts = List<Text>()
  for start in ["{before}.{after}m", "{before}.{after} m", "{before}m{after}"] {
    for ending in ["", "Ω", " ohms", "OHM", "R", "J", "Ω F", " 5%", "Ω 50 V"] {
      texts.push("{start}{ending}")
    }
  }

  texts
}

test "a small m is that many milliohms or is refused, however it comes in" (
  milliohms: u16,
  thousandths: u16,
  is_whole: Bool,
) {
  fraction = if is_whole { 0 } else { thousandths % 1000 }
  if milliohms == 0 and fraction == 0 { return }
  expected = if fraction == 0 { Amount.of(milliohms) } else { none }
  for text in with_a_small_m("{milliohms}", fraction.zero_pad(3)) {
    var typing = Typing()
    expect (text, markings.read(text, :resistor)?.amount) == (text, expected)
    expect by_keys(edit typing, text, :resistor) == :resistor
    expect markings.kind_of(text, :resistor) == :resistor

    // With no kind given, it mustn't pass for a capacitor either.
    for kind in ["resistor", ""] {
      rating = if markings.read(text, :resistor)?.tolerance is none { "5%" } else { "" }
      file =
        "drawer,kind,value,tolerance,count,package,voltage\nA1,{kind},{text},{rating},1,1206,50"
      parts = (drawers_from(file) catch _ { [] }).map(it => (it.part.kind, some(it.part.amount)))
      expect parts == [(:resistor, expected)] or (parts == [] and (expected is none or kind == ""))
    }
  }
}

fn rated(tolerance: Str, power: Str) -> Text {
  "drawer;value;tolerance;count;package;power\nA1;100R;{tolerance};1;0603;{power}"
}

test "a bare tolerance below 1, or a bare power above 10, has to have its unit" {
  expect complaint(rated(each("0.05", "0.5", "0", "0,005"), "")) == "Line 2: {write_percent}"
  expect complaint(rated("1", each("100", "62.5", "10.001", "250000"))) == "Line 2: {write_watts}"
}

test "a likely bare figure is taken, and so is any with its unit, also from an export" {
  (tolerance, below, above) = each(("0.05%", 5, 5), ("1", 100, 100), ("+80/-20", 2000, 8000))
  (power, milliwatts) =
    each(("0.25", 250), ("1/4", 250), ("10", 10_000), ("100 mW", 100), ("25 W", 25_000))
  drawers = drawers_from(rated(tolerance, power))
  part = drawers[0].part
  expect part.tolerance.below == below and part.tolerance.above == above
  expect part.max_power == milliwatts * 1000 and drawers_from(write(drawers)) == drawers
}

fn file_with(row: Str) -> Text {
  "drawer,kind,value,tolerance,count,package,voltage,power\n{row}"
}

test "a row with several mistakes is refused for just the first" {
  (row, reason) = each(
    ("S1,resistor,1m5,0.5,few,small can,,100", "That package doesn't suit this kind of part."),
    ("S1,resistor,1m5,0.5,few,1206,,100", whole_milliohms),
    ("S1,resistor,1M5,0.5,few,1206,,100", write_percent),
    ("S1,resistor,1M5,1,few,1206,,100", write_watts),
    ("S1,resistor,1M5,1,few,1206,,1", write_a_count),
  )
  expect complaint(file_with(row)) == "Line 2: {reason}"
}

test "a blank kind is refused if the value and the package suit both, even as a refused value" {
  expect complaint(file_with("S1,,0.5 mΩ,1%,4,1206,,")) == "Line 2: {whole_milliohms}"
  expect complaint(file_with(each("S1,,1m5,1%,4,1206,50,", "S1,,104K100,,4,1206,,")))
    == "Line 2: The kind has to be resistor or capacitor."
}

test "a blank kind is a capacitor if only a capacitor has that package" {
  can = drawers_from(file_with("S1,,1m5,20%,4,large can,16,"))[0].part
  expect can.kind == :capacitor and can.amount == 1_500_000_000_000
  film = drawers_from(file_with("S1,,104K100,,4,film box,,"))[0].part
  expect film.kind == :capacitor and film.amount == 100_000_000
  expect (film.tolerance.below, film.tolerance.above, film.max_voltage) == (1000, 1000, 100_000)
}
