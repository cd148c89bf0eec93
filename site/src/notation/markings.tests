import ../rules/units { Amount }

fn meanings(text: Str, kind: Kind) -> List<Text> {
  readings(text, kind).map(reading => quantities.amount_text(kind, reading.amount))
}

fn meaning(text: Str, kind: Kind) -> Text { meanings(text, kind).first() else "nothing" }

test "every way to write 4.7 kΩ" {
  text = each(
    "4k7",
    "4K7",
    "4.7k",
    "4,7 k",
    "4700",
    "4,700",
    "4700R",
    "4700 ohms",
    "4.7 kΩ",
    "4.7k\u{2126}",
    "4.7 kilohm",
    "4.7 kilo ohms",
    "0.0047M",
    "472",
    "4701",
    "472J",
    "4k7J",
    " 4k70 ",
    "4k7 5%",
    "Yellow Violet Red Gold",
  )
  expect meaning(text, :resistor) == "4.7 kΩ"
}

test "every way to write 100 nF" {
  text = each(
    "100n",
    "100 nF",
    "100NF",
    "0.1uF",
    "0.1 µF",
    "0.1\u{3bc}f",
    ".1",
    "0,1u",
    "u1",
    "104",
    "104K",
    "104m",
    "2A104J",
    "100000",
    "100,000 pF",
    "0.1 MFD",
    ".1MF",
    "100nK63",
    "104Z 50V",
    "0.1 microfarad",
    "0.0000001 F",
  )
  expect meaning(text, :capacitor) == "100 nF"
}

test "small and large values" {
  expect meaning(each("R47", "0R47", "0.47", "470 mΩ"), :resistor) == "0.47 Ω"
  expect meaning(each("2M2", "2.2meg", "2.2 megohms", "225", "2204"), :resistor) == "2.2 MΩ"
  expect meaning(each("4p7", "479", "4.7"), :capacitor) == "4.7 pF"
  expect meaning(each("22J", "22p", "220J"), :capacitor) == "22 pF"
  expect meaning(each("47u", "476"), :capacitor) == "47 µF"
}

test "a small m is milli with a comma too" {
  expect meanings("1,500 mΩ", :resistor) == ["1.5 Ω", "1.5 GΩ"]
  expect meanings("1,5 mΩ", :resistor) == []
    and interpret("1,5 mΩ", :resistor) is :split_milliohm(_)
}

test "a split milliohm is the reason on either kind of part, and its megohms are offered once" {
  kind = each(Kind.all)
  expect interpret("1.5 mΩ", kind) is :split_milliohm(Reading { amount: 1_500_000_000, .. })
  expect alternatives("1.5 mΩ", kind).map(it => it.amount) == [1_500_000_000]
  expect interpret("2 mΩ", :capacitor) == :unreadable and interpret("what", kind) == :unreadable
}

test "EIA-96 codes" {
  expect meaning("01C", :resistor) == "10 kΩ"
  expect meaning("68x", :resistor) == "49.9 Ω"
  expect meaning("96A", :resistor) == "976 Ω"
  expect meaning(each("00A", "97A"), :resistor) == "nothing"
}

test "a text with two meanings gives both, the likelier first" {
  expect meanings("470", :resistor) == ["470 Ω", "47 Ω"]
  expect meanings("472", :resistor) == ["4.7 kΩ", "472 Ω"]
  expect meanings("499", :resistor) == ["499 Ω"]
  expect meanings("104K", :resistor) == ["104 kΩ", "100 kΩ"]
  expect meanings("103G", :resistor) == ["10 kΩ", "103 GΩ"]
  expect meanings("100G", :resistor) == ["100 GΩ", "10 Ω"]
  expect meanings("103 GΩ", :resistor) == ["103 GΩ"]
  expect meanings("1m", :resistor) == ["0.001 Ω", "1 MΩ"]
  expect meanings("106m", :resistor) == ["0.106 Ω", "106 MΩ", "10 MΩ"]
  expect meanings("1M", :resistor) == ["1 MΩ"]
  expect meanings("47", :capacitor) == ["47 pF", "47 µF"]
  expect meanings("1mF", :capacitor) == ["1000 µF", "1 µF"]
  expect meanings("108", :capacitor) == ["0.1 pF", "1000 µF", "108 pF", "108 µF"]
}

fn amounts(text: Str, kind: Kind) -> List<Int> { readings(text, kind).map(it => Int(it.amount)) }

test "a resistor's code of two digits and E may be that many ohms, and no other letter's may" {
  for number in 0..100 {
    for letter in "ZYXABCDEFe".chars {
      text = "{number.zero_pad(2)}{letter}"
      coded = codes.read(text.lower_ascii(), :resistor).map(it => Int(it.amount))
      is_unclear = letter is 'E' | 'e' and 1 <= number <= 96
      expect (text, amounts(text, :resistor))
        == (text, if is_unclear { coded + [number * 1000] } else { coded })
    }
  }
}

test "a resistor's code with a J may be that many ohms, just if it ends in 0" {
  for number in 1..10_100 {
    coded = codes.read("{number}j", :resistor).map(it => Int(it.amount))
    is_unclear = number % 10 == 0 and 100 <= number <= 9999
    for text in ["{number}J", "{number} j 50V"] {
      expect (text, amounts(text, :resistor))
        == (text, if is_unclear { coded + [number * 1000] } else { coded })
    }
  }
}

test "two or more digits after a u may not be part of the value, unless there's none before it" (
  microfarads: u16,
) {
  for whole in [0, Int(microfarads)] {
    for (after, billionths) in [("7", 700_000_000), ("16", 160_000_000), ("100", 100_000_000)] {
      exact = whole * 1_000_000_000 + billionths
      expected: List<Int> = if whole > 0 and after.size > 1 {
        [exact, whole * 1_000_000_000]
      } else {
        [exact]
      }

      for ending in ["", "F", "M", " 20%"] {
        for letter in ["u", "U", "µ", "\u{3bc}"] {
          expect amounts("{whole}{letter}{after}{ending}", :capacitor) == expected
        }

        for text in ["{whole}.{after}u", "{whole}n{after}", "{whole}p{after}"] {
          expect amounts("{text}{ending}", :capacitor).size == 1
        }
      }
    }
  }
}

test "a capacitor's code, a J, K or M and two or more digits are its value, tolerance and voltage" {
  for code in 100..=999 {
    values = codes.read("{code}", :capacitor).map(it => it.amount)
    for (letter, points) in [("J", 500), ("K", 1000), ("M", 2000), ("k", 1000)] {
      for volts in [16, 100, 2000] {
        found = readings("{code}{letter}{volts}", :capacitor)
        expect found.map(it => it.amount) == values
        expect found.all(
          it => it.tolerance == Tolerance.even(points) and it.voltage == volts * 1000
        )
      }
    }
  }

  text = each("104K1", "104Z50", "104F50", "10K50", "1004K50", "047K50", "104K6.3", "2A104K50")
  expect readings(text, :capacitor).is_empty()
}

test "five or six colors are read as typed, and then backward if that's another value" {
  expect meanings("brown brown black black brown", :resistor) == ["110 Ω", "1 kΩ"]
  expect meanings("brown black black black brown", :resistor) == ["100 Ω"]
  expect meanings("yellow violet black brown brown", :resistor) == ["4.7 kΩ"]
}

test "five or six colors that only make a resistor backward are read so" {
  (text, value) = each(
    ("brown brown black violet yellow", "4.7 kΩ"),
    ("red brown brown black black brown", "1 kΩ"),
  )
  expect meanings(text, :resistor) == [value]
  expect read(text, :resistor)?.tolerance == Tolerance.even(100)
}

test "a marking's tolerance and voltage are kept" {
  expect read("2A104J", :capacitor) is some(Reading { voltage: some(100_000), .. })
  expect read("100nK63", :capacitor) is some(Reading { voltage: some(63_000), .. })
  expect read(each("10u 6.3V", "10 µF, 6,3 V, ±20 %"), :capacitor)
    is some(Reading { voltage: some(6300), .. })
  expect read("2A104J", :capacitor)?.tolerance == Tolerance.even(500)
  expect read("104Z", :capacitor)?.tolerance == Tolerance { below: 2000, above: 8000 }
  expect read("4k7F", :resistor)?.tolerance == Tolerance.even(100)
  expect read("100nF", :capacitor)?.tolerance is none

  // A quarter of a picofarad is 5.32% of 4.7 pF.
  expect read("4p7C", :capacitor)?.tolerance == Tolerance.even(532)
}

test "a rating after a marking can't make the part seem better than it's marked" {
  expect read(each("1E104K 50V", "100nK25 50V", "1H104K 25V"), :capacitor)?.voltage == 25_000
  expect read(each("104M 1%", "104F 20%"), :capacitor)?.tolerance == Tolerance.even(2000)
  expect read("104Z 30%", :capacitor)?.tolerance == Tolerance { below: 3000, above: 8000 }
  expect read("01C 0.1%", :resistor)?.tolerance == Tolerance.even(100)
}

test "a value is refused whole if its voltage has a comma before three digits" (fraction: u16) {
  digits = (fraction % 1000).zero_pad(3)
  for (value, kind) in [("100u", Kind.capacitor), ("107", :capacitor), ("4,700", :resistor)] {
    for (before, after) in [(" ", "V"), (", ", " V"), (" 5% ", "v"), (" ", " V 5%"), (" ", "mV")] {
      expect readings("{value}{before}6,{digits}{after}", kind).is_empty()
      expect read("{value}{before}6,0{after}", kind)?.voltage is not none
    }
  }
}

test "a value with its unit, however that's spelled, promises no tolerance of its own" {
  for prefix in ["p", "pico", "n", "nano", "u", "µ", "micro", "m", "M", "milli"] {
    for unit in ["f", "F", "fd", "Fd", "FD", "farad", "Farads"] {
      for text in ["4.7{prefix}{unit}", "47 {prefix}{unit}"] {
        expect readings(text, :capacitor).all(reading => reading.tolerance is none)
        if prefix != "M" {
          expect read("{text} K", :capacitor)?.tolerance == Tolerance.even(1000)
        }
      }
    }
  }
}

test "nonsense, zero and values out of range are refused" {
  text = each("", "k", "0", "000", "0R0", "-47", "4.7k7", "4k7k7", "4 7", "1e99", "9999G", "✓")
  expect readings(text, each(Kind.resistor, Kind.capacitor)).is_empty()
}

test "the kind only changes for a text that needs it" {
  expect kind_of(each("100nF", "1mF", ".1MF", "22J"), :resistor) == :capacitor
  expect kind_of(each("4k7", "10k", "1M", "22K", ".047K"), :capacitor) == :resistor
  expect kind_of("104", :capacitor) == :capacitor
  expect kind_of(each("", "what", "1.5 mΩ"), :capacitor) is none
}

test "any value reads back from each way of writing it" (kind: Kind, amount: Amount) {
  expect read(quantities.amount_text(kind, amount), kind)?.amount == amount
  expect read(prefixed.letter_code(kind, amount), kind)?.amount == amount
}

test "each whole number of gigaohms reads back, though it may look like a code" {
  for count in 1..=1000 {
    amount: Amount = count * 1_000_000_000_000
    expect read(prefixed.letter_code(:resistor, amount), :resistor)?.amount == amount
  }
}

test "every two-figure value reads back from each way of writing it" {
  for kind in Kind.all {
    for digits in 10..=99 {
      for zeros in 0..=7 {
        amount: Amount = digits * Int(10).pow(zeros + 3)
        expect codes.digit_code(kind, amount) == "{digits}{zeros}"
        expect readings("{digits}{zeros}", kind).any(reading => reading.amount == amount)
        expect read(quantities.amount_text(kind, amount), kind)?.amount == amount
        expect read(prefixed.letter_code(kind, amount), kind)?.amount == amount
      }
    }
  }
}

test "no text makes the reader panic" (text: Text, kind: Kind) {
  _ = readings(text, kind)
  _ = readings("1{text}", kind)
}
