import ./markings

// The claims about spellings would be empty if nothing counted as one.
test "the common ways to write 4.7 kΩ count as spellings of it, and of no other value" {
  text = each(
    "4k7",
    "4K7",
    "4.7k",
    " 4.70  k ",
    "4.7 kΩ",
    "4.7k\u{2126}",
    "4700",
    "4700R",
    "4700 Ohms",
    "0.0047M",
    "472",
    "4701",
    "472G",
    "472j",
    "yellow violet red",
    "Yellow Purple Black Brown Brown",
  )
  claim spells(text, :resistor, 4_700_000)
  claim not spells(text, :resistor, 4_700_001) and not spells(text, :resistor, 472_000)
  expect markings.read(text, :resistor)?.amount == 4_700_000
}

test "five or six colors count as a backward code, and four don't" {
  text = each("brown brown black black brown", "red brown brown black black brown")
  claim is_backward_color_code(text, 1_000_000) and not is_backward_color_code(text, 110_000)
  claim not is_backward_color_code("brown red black brown", 1_000_000)
  expect markings.readings(text, :resistor).any(reading => reading.amount == 1_000_000)
}

test "the common ways to write 100 nF count as spellings of it, and of no other value" {
  text = each(
    "100n",
    "100 nF",
    "0.1uF",
    "0.1 µF",
    ".1\u{3bc}f",
    "u1",
    "100000 pF",
    "104",
    "104K",
    "104z",
    "104K100",
  )
  claim spells(text, :capacitor, 100_000_000)
  claim not spells(text, :capacitor, 100_000_001) and not spells(text, :capacitor, 104_000)
  expect markings.read(text, :capacitor)?.amount == 100_000_000
}
