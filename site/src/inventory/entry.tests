const resistor = Entry { label: " B4 ", value: "4k7", tolerance: "5", count: "12" }

fn Entry.part_or_none(self) -> Part? {
  @part() catch _ { return none }
}

fn Entry.refusal(self) -> Problem? {
  _ = @drawer() catch problem { return problem }
  none
}

test "a resistor's ratings and size come from its package" {
  drawer = resistor.drawer()
  expect Entry.of(drawer) == Entry {
    label: "B4",
    value: "4.7 kΩ",
    tolerance: "±5%",
    voltage: "250 V",
    power: "250 mW",
    size: "6.5 × 2.5 × 2.5 mm",
    count: "12",
  }
}

test "a marking gives the tolerance and the voltage, and a field can't contradict it" {
  entry = Entry { label: "C1", kind: :capacitor, value: "2A104J", package: :box, count: "1" }
  expect entry.read_tolerance() == Tolerance.even(500) and entry.read_voltage() == 100_000
  expect Entry { ..entry, voltage: "250" }.problems().values() == [:voltage]
  expect Entry { ..entry, tolerance: "1" }.problems().values() == [:tolerance]
  expect Entry { ..entry, voltage: "100", tolerance: "5" }.drawer() == entry.drawer()
}

test "a letter that's part of the unit, or may be a voltage, isn't taken for the tolerance" {
  // Older cans say "uFD" for µF, and on a tantalum a C is 16 V.
  value = each("10 uFD", "106C")
  entry = Entry {
    label: "C1",
    kind: :capacitor,
    value,
    voltage: "16",
    package: :chip_1206,
    count: "1",
  }

  expect entry.problems().values() == [:tolerance]
  part = Entry { ..entry, tolerance: "20" }.part_or_none()
  expect part?.amount == 10_000_000_000 and part?.tolerance == Tolerance.even(2000)
}

test "a resistor's marked voltage counts, and not its package's" {
  expect Entry { ..resistor, value: "4k7 50V" }.part_or_none()?.max_voltage == 50_000
}

test "a label may have twelve characters, of any size" {
  expect Entry { ..resistor, label: "Ω".repeat(12) }.problems().is_empty()
  expect Entry { ..resistor, label: "A".repeat(13) }.problems().values() == [:label]
}

// Otherwise the form would refuse to save and not say why, or a file would be told another reason.
test "an entry is refused just when it has a problem to show" (
  kind: Kind,
  package: Package,
  choices: [u8; 7],
) {
  entry = Entry {
    kind,
    package,
    label: ["A1", "A1", " "][choices[0] % 3],
    value: ["104", "1H104J", "104 5% 50V", "47", "1m5", "?"][choices[1] % 6],
    tolerance: ["5", "", "1", "0.5", "?"][choices[2] % 5],
    voltage: ["50", "", "16", "?"][choices[3] % 4],
    power: ["", "1/4", "100", "?"][choices[4] % 4],
    size: ["", "1x2x3", "?"][choices[5] % 3],
    count: ["1", "0", ""][choices[6] % 3],
  }

  expect entry.refusal() == entry.problems().values().first()
}

test "a capacitor's voltage is never guessed" {
  entry = Entry { label: "C1", kind: :capacitor, value: "104K", package: :chip_0805, count: "1" }
  expect entry.problems().values() == [:voltage] and entry.refusal() is not none
}

test "a capacitor is refused as too small just if it's a can below 0.1 µF" {
  for package in Package.all {
    if not package.suits(:capacitor) { continue }
    entry = Entry {
      label: "C1",
      kind: :capacitor,
      tolerance: "20",
      voltage: "16",
      package,
      count: "1",
    }

    below = Entry { ..entry, value: "99.999999 nF" }
    expect (below.problems().values() == [:tiny_can]) == package.label.ends_with(" can")
    expect (below.refusal() is not none) == package.label.ends_with(" can")
    expect Entry { ..entry, value: "100 nF" }.refusal() is none
  }
}

// The ways to write count / 10^places with no unit.
fn bare_numbers(count: Int, places: Int) -> List<Text> {
  number = decimals.write(count, places)
  padded = if number.has('.') { "{number}00" } else { "{number}.0" }
  short = number.strip_prefix("0.").map(fraction => ".{fraction}") else number
  [number, " {number} ", "0{number}", padded, short, number.replace(".", ",")]
}

test "a tolerance is kept as it's written, but one below 1% only with its unit" {
  for points in 0..2000 {
    for number in bare_numbers(points, 2) {
      expect Entry { ..resistor, tolerance: number }.part_or_none()?.tolerance
        == if points >= 100 { some(Tolerance.even(points)) } else { none }
      expect Entry { ..resistor, tolerance: "{number}%" }.part_or_none()?.tolerance
        == Tolerance.even(points)
    }
  }
}

test "a power is kept as it's written, but one above 10 W only with its unit" (drawn: Microwatts) {
  for power in [drawn, 10_000_000, 10_000_001] {
    for number in bare_numbers(power, 6) {
      expect Entry { ..resistor, power: number }.part_or_none()?.max_power
        == if power <= 10_000_000 { some(power) } else { none }
      expect Entry { ..resistor, power: "{number} W" }.part_or_none()?.max_power == power
    }
  }
}

test "each mistake is named" {
  expect Entry {}.problems().values() == [:label, :value, :tolerance, :count]
  expect Entry { ..resistor, count: each("-1", "1.5", "1000001") }.problems().values() == [:count]
  expect Entry { ..resistor, size: each("1 x 2", "1x2x0") }.problems().values() == [:size]
  expect Entry { ..resistor, power: "lots" }.problems().values() == [:power]
  expect Entry { ..resistor, package: :disc }.problems().values() == [:package]
  expect Entry { package: :disc }.problems().values() == [:package]
}

test "a drawer that's opened and saved stays the same" (part: Part, count: Count) {
  if not part.package.suits(part.kind) { return }
  drawer = Drawer { label: "A1", part, count }
  if part.package.body == :can and part.amount < 100_000_000 {
    expect Entry.of(drawer).problems().values() == [:tiny_can]
      and Entry.to_edit(drawer).refusal() is not none
    return
  }

  expect Entry.of(drawer).drawer() == drawer and Entry.to_edit(drawer).drawer() == drawer
  expect Entry.of(drawer).problems().is_empty()
}
