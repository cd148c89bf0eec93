import ./quantities { tolerance_text }

fn shown(kind: Kind, amount: Amount, letter: Str) -> Text {
  lettered_tolerance(kind, amount, letter).map(tolerance_text) else "nothing"
}

// The letters of IEC 60062.
table standard(letter: Char) -> Str {
  'b'  => "±0.1%"
  'c'  => "±0.25%"
  'd'  => "±0.5%"
  'f'  => "±1%"
  'g'  => "±2%"
  'j'  => "±5%"
  'k'  => "±10%"
  'm'  => "±20%"
  'z'  => "+80/−20%"
  else => "nothing"
}

test "each tolerance letter has the standard's figure, and no other letter has any" {
  for letter in "abcdefghijklmnopqrstuvwxyz".chars {
    expect shown(:resistor, 5000, "{letter}") == standard(letter)
    expect shown(:capacitor, 11_000, "{letter}") == standard(letter)
  }
}

test "on a few picofarads, the letters up to G count in picofarads" {
  // That's 0.1, 0.25, 0.5, 1 and 2 pF out of 5 pF.
  expect ["b", "c", "d", "f", "g", "j", "k", "m"].map(letter => shown(:capacitor, 5000, letter))
    == ["±2%", "±5%", "±10%", "±20%", "±40%", "±5%", "±10%", "±20%"]
  expect shown(:capacitor, 9100, "d") == "±5.5%"
  expect shown(:capacitor, 500, "d") == "nothing"
}

test "10 pF with a D is within half a picofarad, and not half a percent" {
  expect shown(:capacitor, 10_000, "d") == "±5%"
}
