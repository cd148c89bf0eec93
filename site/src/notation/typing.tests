pub fn by_keys(edit typing: Typing, text: Str, chosen: Kind) -> Kind {
  var kind = chosen, typed = ""
  for char in text.chars {
    typed.push_char(char)
    kind = typing.kind_after(typed, kind)
  }

  kind
}

const numbers = ["", "1", "2", "22", "104", "0.1", "0.0005"]
const endings = ["", "G", "H", "J", "K", "M", " M", "n", "R", "MFD", "F", " 50V"]

test "a marking ends up as the same kind of part, whether it's typed or pasted" (
  chosen: Kind,
  choices: [u8; 2],
) {
  start = "{numbers[Int(choices[0]) % numbers.size]}{endings[Int(choices[1]) % endings.size]}"
  for number in numbers {
    for ending in endings {
      text = "{start}{number}{ending}"
      pasted = markings.kind_of(text, chosen) else chosen
      if markings.read(text, pasted) is none { continue }
      var typing = Typing()
      expect (text, by_keys(edit typing, text, chosen)) == (text, pasted)
    }
  }
}

test "the next value starts from the kind that the last one ended as" {
  var typing = Typing()
  expect by_keys(edit typing, "100nF", :resistor) == :capacitor
  expect by_keys(edit typing, "104", :capacitor) == :capacitor
  expect typing.kind_after(each("", "what"), :capacitor) == :capacitor
}

test "the kind doesn't flicker while the rest of a marking is typed" {
  var typing = Typing()
  expect by_keys(edit typing, "100nF 5", :resistor) == :capacitor
}
