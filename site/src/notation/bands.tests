fn ohms_and_points(text: Str) -> (Int, Int)? {
  reading = try read(text)
  (reading.amount / 1000, (try reading.tolerance).above)
}

test "three to six bands" {
  expect ohms_and_points("brown black orange") == (10_000, 2000)
  expect ohms_and_points("yellow violet red gold") == (4700, 500)
  expect ohms_and_points("yellow-purple-black-brown-brown") == (4700, 100)
  expect ohms_and_points("blue, grey, brown, black, red, red") == (681, 200)
  expect read("green white silver silver")?.amount == 590
}

test "a resistor that's held backward" {
  expect ohms_and_points("gold red violet yellow") == (4700, 500)
}

test "colors that make no resistor" {
  expect read(each("", "red red", "red gold red", "red red red white", "red red pink")) is none
  expect read("black black black") is none
}

test "the bands that a part is drawn with" {
  expect of(4_700_000, Tolerance.even(500)).map(names) == "yellow violet red gold"
  expect of(4_700_000, Tolerance.even(100)).map(names) == "yellow violet black brown brown"
  expect of(4_990_000, Tolerance.even(500)).map(names) == "yellow white white brown gold"
  expect of(470, Tolerance.even(100)).map(names) == "yellow violet silver brown"
  expect of(4_701_000, Tolerance.even(500)) is none
  expect of(4_700_000, Tolerance.even(300)) is none
}

test "bands read back as the part that they were drawn for" {
  tolerance = Tolerance.even(each(5, 10, 25, 50, 100, 200, 500, 1000))
  amount: Amount = each(100, 220, 499, 976) * Int(10).pow(each(1..=12))
  reading = read(names(of(amount, tolerance) else panic("three digits always have bands")))
  expect reading?.amount == amount and reading?.tolerance == tolerance
}
